// How strongly a pet is drawn to one activity, and how praise, scolding and time change that.
import ../share/activity { Activity }

const full_instinct = 20
const points_for_praise = 10

// Instinct never reaches 0, so no scolding rules an activity out altogether.
pub type Instinct = Int where 1 <= it <= full_instinct
pub type Points = Int where it >= 1

// What's left of one person's praise.
pub data Credit { person_id: Text, points: Points }

// `credits` has at most one for each person.
pub data Habit {
  id: Int,
  activity: Activity,
  instinct: Instinct = full_instinct,
  credits: List<Credit> = [],
}

pub fn has_one_each(credits: [Credit]) -> Bool {
  every i, credit in credits {
    every j in 0..i { credits[j].person_id != credit.person_id }
  }
}

// How much of one person's praise still counts.
pub spec fn Habit.praise_from(self, person_id: Str) -> Int { points_of(@credits, person_id) }

spec fn points_of(credits: [Credit], person_id: Str) -> Int {
  credits.sum(credit => if credit.person_id == person_id { credit.points } else { 0 })
}

// Claims use this in place of `strength`, since its sum can't overflow.
pub spec fn Habit.exact_strength(self) -> Int { @instinct + @credits.sum(credit => credit.points) }

pub fn Habit.strength(self) -> Int {
  claim result == @exact_strength() and result >= 1

  @instinct + @credits.sum(credit => credit.points)
}

// The people whose praise still counts, beginning with the one whose counts most.
pub fn Habit.encouragers(self) -> List<Text> {
  claim every person: Text { result.has(person) == (@praise_from(person) > 0) }
  claim if has_one_each(@credits) {
    every i, person in result {
      every j in 0..i {
        result[j] != person and @praise_from(result[j]) >= @praise_from(person)
      }
    }
  }

  @credits.sorted_by(credit => -credit.points).map(credit => credit.person_id)
}

pub fn Habit.praised(self, person_id: Str) -> Habit {
  claim result.exact_strength() == @exact_strength() + 10
  claim result.id == @id and result.activity == @activity and result.instinct == @instinct
  claim if has_one_each(@credits) { has_one_each(result.credits) }

  // All of it is credited to the person who gave it.
  claim result.praise_from(person_id) == @praise_from(person_id) + 10
  claim every other: Text {
    if other != person_id { result.praise_from(other) == @praise_from(other) }
  }

  var habit = self
  match habit.credits.find_where(credit => credit.person_id == person_id) {
    some(at) => habit.credits[at].points += points_for_praise
    none => habit.credits.push(Credit { person_id, points: points_for_praise })
  }

  habit
}

// A scolding takes a quarter from the instinct, and from everyone's praise.
pub fn Habit.scolded(self) -> Habit {
  claim result.exact_strength() < @exact_strength() or result.exact_strength() == 1
  claim every person: Text { result.praise_from(person) <= @praise_from(person) }
  claim result.id == @id and result.activity == @activity
  claim if has_one_each(@credits) {
    has_one_each(result.credits)
      and every person: Text { result.praise_from(person) == @praise_from(person) * 3 / 4 }
  }

  Habit { ..self, instinct: max(1, @instinct * 3 / 4), credits: shrunk(@credits, 75) }
}

// Each day a tenth of the praise is forgotten, and a scolded instinct recovers a little.
pub fn Habit.a_day_later(self) -> Habit {
  claim every person: Text { result.praise_from(person) <= @praise_from(person) }
  claim result.id == @id and result.activity == @activity
  claim if has_one_each(@credits) {
    has_one_each(result.credits)
      and every person: Text { result.praise_from(person) == @praise_from(person) * 9 / 10 }
  }

  Habit { ..self, instinct: min(full_instinct, @instinct + 1), credits: shrunk(@credits, 90) }
}

// This rounds down, so that old praise ends up forgotten.
fn shrunk(credits: [Credit], percent_kept: Int) -> List<Credit> {
  require 0 <= percent_kept < 100
  claim result.sum(credit => credit.points) <= credits.sum(credit => credit.points) - credits.size
  claim every person: Text { points_of(result, person) <= points_of(credits, person) }
  claim if has_one_each(credits) { has_one_each(result) }
  claim if has_one_each(credits) {
    every person: Text {
      points_of(result, person) == points_of(credits, person) * percent_kept / 100
    }
  }

  var kept = List<Credit>()
  for at, credit in credits {
    invariant every one in kept {
      any earlier in credits[..at] { earlier.person_id == one.person_id }
    }

    points = credit.points * percent_kept / 100
    if points > 0 { kept.push(Credit { person_id: credit.person_id, points }) }
  }

  kept
}
