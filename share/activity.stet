// The things that an organizer lists for a pet to do.
import unicode
import ./day { all_day, Ticks }

// An activity's kind decides how hunger sways it, and how it's drawn.
pub table Kind | label: Str {
  rest         | "Rest"
  play         | "Play"
  mischief     | "Mischief"
  scrounging   | "Scrounging"
}

pub type ActivityName = Text
  where not it.is_blank() and it.char_count() <= 50, "Say what it does, in up to 50 characters."

// Spaces of any kind are dropped from the ends before the characters are counted.
pub fn name_from(typed: Str) -> ActivityName? { ActivityName.of(unicode.trim(typed)) }

// A name that may still have those spaces.
pub type TypedName = Text
  where name_from(it) is not none, "Say what it does, in up to 50 characters."

// The name finishes the sentence "Biscuit is …", as "chewing slippers" does.
pub data Activity { name: ActivityName, kind: Kind = :play }

// The name as it begins a line.
pub fn Activity.title(self) -> Text {
  var title = ""
  for char in @name.chars {
    title.push_char(if title.is_empty() { unicode.title_char(char) } else { char })
  }

  title
}

expect Activity { name: "éclair tasting in Paris" }.title() == "Éclair tasting in Paris"

// A new activity as a form sends it, so that the form can check its name.
pub data TypedActivity { name: TypedName, kind: Kind = :play }

pub fn TypedActivity.trimmed(self) -> Activity {
  claim never panics  // A TypedName always leaves an ActivityName.

  Activity { name: unicode.trim(@name), kind: @kind }
}

// An activity as the organizer lists it.
pub data Listing { activity: TypedActivity, ticks: Ticks = all_day }

pub const max_activities = 24
