// How the parts of the day are marked.
import icons { Icon }
import ../../share/day { Part }

pub view PartIcon(part: Part) {
  match part {
    :morning => <Icon name={icons.sunrise}/>
    :afternoon => <Icon name={icons.sun}/>
    :evening => <Icon name={icons.sunset}/>
    :night => <Icon name={icons.moon_star}/>
  }
}
