// The register that's saved in this browser, and what follows from it.
import json { Json }
import storage
import extra/undo
import widgets/toasts
import ./example { example_register }
import ./rules/devices { DeviceId, ids_of }
import ./rules/feeds { Feed, Reach, archived_feeds, cut_off, reach_of }
import ./rules/network { Step }
import ./rules/positions { positions_in }
import ./rules/premises { Premise }
import ./rules/problems { find_problems }
import ./rules/refusals { Refusal }
import ./rules/register { Register }
import ./rules/traces { Atlas }
import ./rules/unknown_entries { find_unknown_entries }
import ./words

data Saved { register: Register, is_example: Bool = false, latest_change: Text = "" }
Saved is Json

const storage_key = "register"

pub const undo_limit = 50

var history = undo.History<Saved>.new(max_steps: undo_limit)

// The register as it stood when this tab's last save failed. Another tab's save doesn't clear it.
pub var unsaved: Register? = none

// Undo would erase another tab's work, so the history ends when one saves.
live slot = storage.slot(
  storage_key,
  example(),
  area: :unsent,
  shows_notice: false,
  on.outside_change: @history.clear(),
)

// A save moves a register that couldn't be read to this key.
live set_aside =
  storage.slot("{storage_key}.unread", Text(""), from_text: text => some(Text(text)), area: :unsent)

pub live register = @slot.value.register
pub live is_example = @slot.value.is_example

pub live is_untouched =
  @devices.is_empty() or (@is_example and not @is_unreadable and @register == example_register())

pub live is_unreadable = @slot.is_unreadable
pub live has_unread_text = @is_unreadable or @set_aside.found is not none
pub live devices = @register.network.devices
pub live scanners = ids_of(@devices, :scanner)
pub live problems = find_problems(@devices)
pub live unknown_entries = find_unknown_entries(@devices)
pub live problem_count = @problems.size + @unknown_entries.size
pub live archived = archived_feeds(@devices)
pub live atlas = Atlas(@devices)

pub live open_plans = positions_in(@register.plans).filter(id => @register.plans[id].state == :open)

pub live can_undo = @history.can_undo()
pub live can_redo = @history.can_redo()

fn example() -> Saved { Saved { register: example_register(), is_example: true } }

pub fn reach(scanner: DeviceId) -> Reach {
  reach_of(scanner, @devices[scanner].profile.image_types, @archived)
}

// Makes a change to the newest saved register, as one step for Undo. `news` says what was done.
// It's refused if that register no longer bears out the premises.
pub fn change<R: Owned>(
  news: Str,
  premises: [Premise],
  make_change: pure fn(edit Register) -> R fails Refusal,
) -> R fails Refusal {
  (before, result) = @slot.change(saved => {
    if not premises.all(premise => premise.holds_in(saved.register)) {
      fail Refusal.changed_elsewhere
    }

    before = copy saved
    result = make_change(edit saved.register)
    saved.latest_change = news
    (before, result)
  })

  announce(news, cut_off(before.register.network.devices, @devices))
  @history.record(before)
  result
}

// Records something that has been done at a device, outside any checklist.
pub fn record(step: Step, premises: [Premise]) {
  // The news has to name the step's devices, which another tab may have taken away.
  if not step.is_within(@devices.size) { fail Refusal.changed_elsewhere }

  change(words.step_news(@devices, step), premises, it => it.record(step))
}

// Follows every save. The register records what's so, even where that breaks a path, but it says so
// at once.
fn announce(news: Str, lost: [Feed] = []) {
  @unsaved = if @slot.has_failed { @register } else { none }

  harm = if lost.is_empty() { "" } else { " That cuts off {words.feed_list(@devices, lost)}." }
  if @slot.has_failed {
    toasts.show("{news}, but this browser couldn’t save it.{harm}", kind: :error, duration: 10s)
  } else if lost.is_empty() {
    toasts.show("{news}.", kind: :success, duration: 3s)
  } else {
    toasts.show("{news}.{harm}", kind: :warning, duration: 10s)
  }
}

// A tab that was asleep has missed the others' saves.
pub fn catch_up() { @slot.read_again() }

pub fn replace_register(replacement: Register, news: Str) {
  replace_saved(Saved { register: replacement, latest_change: news })
}

pub fn load_example() {
  replace_saved(Saved { ..example(), latest_change: "Loaded the example" })
}

fn replace_saved(saved: Saved) {
  @slot.read_again()
  @history.record(@slot.value)
  @slot.set(saved)
  announce(saved.latest_change)
}

pub fn unread_text() -> Text {
  catch_up()
  if @is_unreadable { Storage.get(:unsent, storage_key) else "" } else { @set_aside.value }
}

pub fn undo_change() {
  @slot.read_again()
  var saved = copy @slot.value
  if @history.undo(edit saved) { return_to(saved, "Undone: {@slot.value.latest_change}") }
}

pub fn redo_change() {
  @slot.read_again()
  var saved = copy @slot.value
  if @history.redo(edit saved) { return_to(saved, "Redone: {saved.latest_change}") }
}

fn return_to(saved: Saved, news: Str) {
  before = copy @devices
  @slot.set(saved)
  announce(news, cut_off(before, @devices))
}
