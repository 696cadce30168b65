// The four things that people can do for a pet.
import ./standing { Right }

pub table Act | right: Right {
  praise      | :raise
  scolding    | :raise
  meal        | :raise
  treat       | :leave_treats
}

// A few words that go in the diary along with an act. They may be empty.
pub type Note = Text where it.char_count() <= 140, "Keep the note to 140 characters."
