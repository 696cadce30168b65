// The four things that people can do for a pet.
import ./standing { Right }

pub table Act | right: Right {
  praise | :raise
  scolding | :raise
  meal | :raise
  treat | :leave_treats
}
