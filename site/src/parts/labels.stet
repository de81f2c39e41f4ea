// Small pieces that stand for a device or a state, and look the same on every screen.
import icons { Icon }
import ../rules/devices { DeviceId, ImageType, Kind }
import ../rules/feeds { Reach }
import ../store

pub view KindIcon(kind: Kind) {
  match kind {
    :scanner => <Icon name={icons.scan_line}/>
    :router => <Icon name={icons.split}/>
    :archive => <Icon name={icons.database}/>
  }
}

pub view DeviceLink(id: DeviceId) {
  device = store.devices.get(id) else return

  <a class="device-link" class.retired={device.is_retired} href="/devices/{id}">
    <KindIcon kind={device.profile.kind}/>{device.name()}
  </a>
}

pub view ImageBadges(images: [ImageType]) {
  <span class="images">
    for image in images { <span class="badge">{image.label}</span> }
  </span>
}

pub table tone_of(reach: Reach) -> Literal {
  :nothing => "danger"
  :partly  => "warning"
  :fully   => "success"
}

pub view ReachStatus(reach: Reach) { <span class="status {tone_of(reach)}">{reach.label}</span> }
