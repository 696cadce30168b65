// How strongly a pet is drawn to one activity, and how praise, scolding and time change that.
import ../share/activity { Activity }

const full_instinct = 20
const points_for_praise = 10

// Instinct never reaches 0, so no scolding rules an activity out altogether.
pub type Instinct = Int where 1 <= it <= full_instinct
pub type Points = Int where it >= 1

// What's left of one person's praise.
pub data Credit { person_id: Text, points: Points }

// `credits` has at most one for each person.
pub data Habit {
  id: Int,
  activity: Activity,
  instinct: Instinct = full_instinct,
  credits: List<Credit> = [],
}

// Claims use this in place of `strength`, since its sum can't overflow.
pub spec fn Habit.exact_strength(self) -> Int { @instinct + @credits.sum(credit => credit.points) }

pub fn Habit.strength(self) -> Int {
  claim result == @exact_strength() and result >= 1

  @instinct + @credits.sum(credit => credit.points)
}

// The people whose praise still counts, beginning with the one whose counts most.
pub fn Habit.encouragers(self) -> List<Text> {
  @credits.sorted_by(credit => -credit.points).map(credit => credit.person_id)
}

pub fn Habit.praised(self, person_id: Str) -> Habit {
  claim result.exact_strength() == @exact_strength() + 10
  claim result.id == @id and result.activity == @activity

  var habit = self
  match habit.credits.find_where(credit => credit.person_id == person_id) {
    some(at) => habit.credits[at].points += points_for_praise
    none => habit.credits.push(Credit { person_id, points: points_for_praise })
  }

  habit
}

// A scolding takes a quarter from the instinct, and from everyone's praise.
pub fn Habit.scolded(self) -> Habit {
  claim result.exact_strength() < @exact_strength() or result.exact_strength() == 1

  Habit { ..self, instinct: max(1, @instinct * 3 / 4), credits: shrunk(@credits, 75) }
}

// Each day a tenth of the praise is forgotten, and a scolded instinct recovers a little.
pub fn Habit.a_day_later(self) -> Habit {
  Habit { ..self, instinct: min(full_instinct, @instinct + 1), credits: shrunk(@credits, 90) }
}

// This rounds down, so that old praise ends up forgotten.
fn shrunk(credits: [Credit], percent_kept: Int) -> List<Credit> {
  require 0 <= percent_kept < 100
  claim result.sum(credit => credit.points) <= credits.sum(credit => credit.points) - credits.size

  var kept = List<Credit>()
  for credit in credits {
    points = credit.points * percent_kept / 100
    if points > 0 { kept.push(Credit { person_id: credit.person_id, points }) }
  }

  kept
}
