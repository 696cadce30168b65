// How the kinds of activity are offered, explained and marked.
import icons { Icon }
import ../../share/activity { Kind }

pub const kinds_hint =
  "A well-fed pet prefers rest and play. A hungry one turns to mischief and scrounging."

pub view KindOptions() {
  for kind in Kind.all { <option value={kind.name}>{kind.label}</option> }
}

pub view KindIcon(kind: Kind) {
  match kind {
    :rest => <Icon name={icons.moon}/>
    :play => <Icon name={icons.volleyball}/>
    :mischief => <Icon name={icons.zap}/>
    :scrounging => <Icon name={icons.fish}/>
  }
}

pub view KindBadge(kind: Kind) {
  <span class="badge tinted kind-{kind.name}"><KindIcon kind={kind}/>{kind.label}</span>
}
