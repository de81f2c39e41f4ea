import ./fixtures { settings_with, unconnected }

// What can come between two words, by a slip or a paste, and still be drawn as one space.
table Gap          | text: Str {
  space            | " "
  tab              | "\t"
  no_break         | "\u{a0}"
  after_zero_width | "\u{200b} "
  after_soft_dash  | "\u{ad} "
}

fn drawn_as_a_space(first: Gap, rest: [Gap]) -> Text {
  first.text + rest.map(gap => gap.text).join("")
}

fn draft_of(name: Str, site: Str) -> ProfileDraft {
  ProfileDraft { name, site, settings: SettingsDraft.of(settings_with(104)), image_types: [:ct] }
}

test "names and sites that look alike are the same" (first: Gap, rest: List<Gap>) {
  gap = drawn_as_a_space(first, rest)
  var devices = unconnected([:scanner])
  devices[0].profile.site = "North Wing"
  expect draft_of("Scanner{gap}0{gap}", "North Wing").read(devices, none) is none
  expect draft_of("Scanner{gap}1", "{gap}North{gap}Wing").read(devices, none)?.site == "North Wing"

  // A space still counts for something.
  expect draft_of("Scanner0", "NorthWing").read(devices, none)?.site == "NorthWing"
}

test "a name or a site that looks blank is refused" (first: Gap, rest: List<Gap>) {
  gap = drawn_as_a_space(first, rest)
  expect draft_of(gap, "North").read([], none) is none
  expect draft_of("CT", gap).read([], none) is none
}
