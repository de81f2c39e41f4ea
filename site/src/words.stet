// Puts what the rules find into sentences.
import locale
import ./rules/connections { Fault }
import ./rules/devices { Device, DeviceId, ImageType }
import ./rules/settings { Field }
import ./rules/traces { DeadEnd }

pub fn image_list(images: [ImageType]) -> Text { images.map(image => image.label).join(", ") }

pub fn explain_fault(devices: [Device], fault: Fault) -> Text {
  match fault {
    :retired(id) => "{devices[id].name()} is retired."
    :no_entry(owner, peer) => "{devices[owner].name()} has no entry for {devices[peer].name()}."
    :stale_entry(owner, peer) => explain_stale(devices, owner, peer)
    :not_handled(id, image) => "{devices[id].name()} doesn’t handle {image.label}."
  }
}

fn explain_stale(devices: [Device], owner: DeviceId, peer: DeviceId) -> Text {
  entry = devices[owner].book.get(peer) else panic("a stale entry is there")
  wrong =
    Field.all.filter(field => entry.settings.differs_in(devices[peer].profile.settings, field))
  nouns = locale.list(wrong.map(field => "{field.noun}"))
  "{devices[owner].name()} has the wrong {nouns} for {devices[peer].name()}."
}

pub fn explain_dead_end(devices: [Device], end: DeadEnd) -> Text {
  if end.blockage is some(blockage) { return explain_fault(devices, blockage.fault) }

  "{devices[end.path[end.path.size - 1]].name()} sends these on to no archive."
}
