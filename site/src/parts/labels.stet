// Small pieces that stand for a device or a state, and look the same on every screen.
import icons { Icon }
import ../rules/devices { Kind }

pub view KindIcon(kind: Kind) {
  match kind {
    :scanner => <Icon name={icons.scan_line}/>
    :router => <Icon name={icons.split}/>
    :archive => <Icon name={icons.database}/>
  }
}
