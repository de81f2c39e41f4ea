// Small pieces that stand for a device or a state, and look the same on every screen.
import icons { Icon }
import ../rules/devices { DeviceId, ImageType, Kind }
import ../rules/feeds { Feed, Reach, by_scanner }
import ../rules/problems { Trouble }
import ../rules/reliance { Reliance }
import ../rules/settings { Field, Settings }
import ../store
import ../words

pub fn icon_of(kind: Kind) -> icons.Drawing {
  match kind {
    :scanner => icons.scan_line
    :router => icons.split
    :archive => icons.database
  }
}

pub view DeviceLink(id: DeviceId) {
  device = store.devices.get(id) else return

  <a class="device-link" class.retired={device.is_retired} href="/devices/{id}">
    <Icon name={icon_of(device.profile.kind)}/>{device.name()}
  </a>
}

pub view ImageBadges(images: [ImageType]) {
  <span class="images">
    for image in images { <span class="badge">{image.label}</span> }
  </span>
}

pub table tone_of(reach: Reach) -> Literal {
  :nothing => "danger"
  :partly  => "warning"
  :fully   => "success"
}

pub view ReachStatus(reach: Reach) { <span class="status {tone_of(reach)}">{reach.label}</span> }

pub view FeedList(feeds: [Feed]) {
  <ul class="feeds">
    for group in by_scanner(feeds) {
      <li><DeviceLink id={group.scanner}/><ImageBadges images={group.images}/></li>
    }
  </ul>
}

pub view RelianceLists(reliance: Reliance) {
  if not reliance.working.is_empty() {
    <div class="reliance working">
      <h3>"Their path works now"</h3><FeedList feeds={reliance.working}/>
    </div>
  }
  if not reliance.to_mend.is_empty() {
    <div class="reliance to-mend">
      <h3>"Their path needs mending"</h3><FeedList feeds={reliance.to_mend}/>
    </div>
  }
  if reliance.contingent is some(contingent) {
    <div class="reliance">
      <h3>"Their path depends on {words.name_of(contingent.depends_on)}"</h3>
      <FeedList feeds={contingent.feeds}/>
    </div>
  }
}

// Settings as "AE host:port", with a mark on each that differs from `versus`.
pub view SettingsLine(settings: Settings, versus: Settings? = none) {
  fn differs(field: Field) -> Bool { versus is some(other) and settings.differs_in(other, field) }

  host = if settings.host.has(':') { "[{settings.host}]" } else { "{settings.host}" }

  <span class="settings mono">
    <Setting text={settings.ae_title} is_marked={differs(:ae_title)}/>
    " "
    <span>
      <Setting text={host} is_marked={differs(:host)}/>":"
      <Setting text="{settings.port}" is_marked={differs(:port)}/>
    </span>
  </span>
}

view Setting(text: Str, is_marked: Bool) {
  if is_marked { <mark>{text}</mark> } else { <span>{text}</span> }
}

// A leftover entry breaks nothing, so it's the mildest.
pub view TroubleBadge(trouble: Trouble) {
  <span class="badge {if trouble == :leftover { "warning" } else { "danger" }}">
    {trouble.label}
  </span>
}
