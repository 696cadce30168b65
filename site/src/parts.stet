// How the parts of the day are marked and ticked.
import icons { Icon }
import ../../share/day { Part }
import ../../share/isolation { isolated }

pub const ticks_hint = "Tick the parts of the day in which each is allowed."

pub view PartIcon(part: Part) {
  match part {
    :morning => <Icon name={icons.sunrise}/>
    :afternoon => <Icon name={icons.sun}/>
    :evening => <Icon name={icons.sunset}/>
    :night => <Icon name={icons.moon_star}/>
  }
}

// Holds an activity's four ticks.
pub view TickRow(activity: Str, children: view()) {
  <div class="ticks" role="group" aria-label="When {isolated(activity)} is allowed">children()</div>
}

pub view Tick(activity: Str, part: Part, ...input) {
  <label class="tick">
    <input type="checkbox" aria-label="Allow {isolated(activity)} {part.during}" .../>
    <PartIcon part={part}/>
    <span>{part.label}</span>
  </label>
}
