// The things that an organizer lists for a pet to do.
import unicode
import ./day { all_day, Ticks }

// An activity's kind decides how hunger sways it, and how it's drawn.
pub table Kind | label: Str {
  rest         | "Rest"
  play         | "Play"
  mischief     | "Mischief"
  scrounging   | "Scrounging"
}

pub type ActivityName = Text
  where not it.is_blank() and it.char_count() <= 50, "Say what it does, in up to 50 characters."

// Spaces of any kind are dropped from the ends before the characters are counted.
pub fn name_from(typed: Str) -> ActivityName? { ActivityName.of(unicode.trim(typed)) }

pub type TypedName = Text
  where name_from(it) is not none, "Say what it does, in up to 50 characters."

// The name finishes the sentence "Biscuit is …", as "chewing slippers" does.
pub data Activity { name: ActivityName, kind: Kind = :play }

// The name as it begins a line.
pub fn Activity.title(self) -> Text {
  var title = ""
  for char in @name.chars {
    title.push_char(if title.is_empty() { unicode.title_char(char) } else { char })
  }

  title
}

expect Activity { name: "éclair tasting in Paris" }.title() == "Éclair tasting in Paris"

// It's made into an Activity before it's saved.
pub data TypedActivity { name: TypedName, kind: Kind = :play }

// An activity as the organizer lists it.
pub data Listing { activity: TypedActivity, ticks: Ticks = all_day }

pub const max_activities = 24

// The code of the refusal that's given when an activity no longer has the name that someone saw.
pub const renamed_elsewhere = "renamed_elsewhere"
