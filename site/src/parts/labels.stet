// Small pieces that stand for a device or a state, and look the same on every screen.
import icons { Icon }
import ../rules/devices { DeviceId, ImageType, Kind }
import ../rules/feeds { Feed, Reach, by_scanner }
import ../rules/problems { Trouble }
import ../rules/settings { Field, Settings }
import ../store

pub view KindIcon(kind: Kind) {
  match kind {
    :scanner => <Icon name={icons.scan_line}/>
    :router => <Icon name={icons.split}/>
    :archive => <Icon name={icons.database}/>
  }
}

pub view DeviceLink(id: DeviceId) {
  device = store.devices.get(id) else return

  <a class="device-link" class.retired={device.is_retired} href="/devices/{id}">
    <KindIcon kind={device.profile.kind}/>{device.name()}
  </a>
}

pub view ImageBadges(images: [ImageType]) {
  <span class="images">
    for image in images { <span class="badge">{image.label}</span> }
  </span>
}

pub table tone_of(reach: Reach) -> Literal {
  :nothing => "danger"
  :partly  => "warning"
  :fully   => "success"
}

pub view ReachStatus(reach: Reach) { <span class="status {tone_of(reach)}">{reach.label}</span> }

pub view FeedList(feeds: [Feed]) {
  <ul class="feeds">
    for group in by_scanner(feeds) {
      <li><DeviceLink id={group.scanner}/><ImageBadges images={group.images}/></li>
    }
  </ul>
}

// Settings on one line, with a mark on each that differs from `versus`.
pub view SettingsLine(settings: Settings, versus: Settings? = none) {
  <span class="settings mono">
    for field in Field.all {
      if versus is some(other) and settings.differs_in(other, field) {
        <mark data-field={field.name}>{settings.text_of(field)}</mark>
      } else {
        <span data-field={field.name}>{settings.text_of(field)}</span>
      }
      if field != :port { " " }
    }
  </span>
}

// A leftover entry breaks nothing, so it's the mildest.
pub view TroubleBadge(trouble: Trouble) {
  <span class="badge {if trouble == :leftover { "warning" } else { "danger" }}">
    {trouble.label}
  </span>
}
