// How the four acts are marked.
import icons { Icon }
import ../../share/act { Act }

pub view ActIcon(act: Act) {
  match act {
    :praise => <Icon name={icons.heart}/>
    :scolding => <Icon name={icons.hand}/>
    :meal => <Icon name={icons.soup}/>
    :treat => <Icon name={icons.cookie}/>
  }
}
