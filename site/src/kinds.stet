// How the kinds of activity are offered and explained.
import ../../share/activity { Kind }

pub const kinds_hint = "A well-fed pet prefers rest and play. A hungry one turns to mischief and scrounging."

pub view KindOptions() {
  for kind in Kind.all { <option value={kind.name}>{kind.label}</option> }
}
