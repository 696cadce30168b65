// How strongly a pet is drawn to one activity, and how praise, scolding and time change that.
import ../share/activity { Activity }
import ../share/day { all_day, by_part, ByPart, Part, Ticks }

const full_instinct = 20
const points_for_praise = 10
const times_in_own_part = 4

// Instinct never reaches 0, so no scolding rules an activity out altogether.
pub type Instinct = Int where 1 <= it <= full_instinct
pub type Points = Int where it >= 0

pub const no_shares: ByPart<Points> = ByPart { morning: 0, afternoon: 0, evening: 0, night: 0 }

// What's left of one person's praise. It has a share for each part of the day, and `untimed` is
// from before there were any parts.
pub data Credit { person_id: Text, shares: ByPart<Points> = no_shares, untimed: Points = 0 }
  where untimed > 0 or shares != no_shares

// A share counts four times over in its own part, and once in the others.
pub fn Credit.worth(self, part: Part) -> Int {
  claim result == @exact_worth(part) and result >= 1

  @untimed
    + Part.all.sum(given => @shares.at(given) * if given == part { times_in_own_part } else { 1 })
}

// Claims use this in place of `worth`, since its sum can't overflow.
spec fn Credit.exact_worth(self, part: Part) -> Int {
  @untimed
    + @shares.morning
    + @shares.afternoon
    + @shares.evening
    + @shares.night
    + 3 * @shares.at(part)
}

// `credits` has at most one for each person. They keep their place in it until all of their shares
// are gone, and that settles ties.
pub data Habit {
  id: Int,
  activity: Activity,
  ticks: Ticks = all_day,
  instinct: Instinct = full_instinct,
  credits: List<Credit> = [],
}

pub spec fn Habit.differs_only_in_name(self, other: Habit) -> Bool {
  self == Habit { ..other, activity: Activity { ..other.activity, name: @activity.name } }
}

pub fn has_one_each(credits: [Credit]) -> Bool {
  every i, credit in credits {
    every j in 0..i { credits[j].person_id != credit.person_id }
  }
}

// How much one person's praise counts in this part of the day.
pub spec fn Habit.praise_from(self, person_id: Str, part: Part) -> Int {
  worth_of(@credits, person_id, part)
}

spec fn worth_of(credits: [Credit], person_id: Str, part: Part) -> Int {
  credits.sum(credit => if credit.person_id == person_id { credit.exact_worth(part) } else { 0 })
}

// What's left of the praise that one person gave in this part of the day, or before there were any.
pub spec fn Habit.share_of(self, person_id: Str, given: Part?) -> Int {
  points_of(@credits, person_id, given)
}

spec fn points_of(credits: [Credit], person_id: Str, given: Part?) -> Int {
  credits.sum(credit => if credit.person_id == person_id { credit.points(given) } else { 0 })
}

spec fn Credit.points(self, given: Part?) -> Int {
  if given is some(part) { @shares.at(part) } else { @untimed }
}

// Claims use this in place of `strength`, since its sum can't overflow.
pub spec fn Habit.exact_strength(self, part: Part) -> Int {
  @instinct + @credits.sum(credit => credit.exact_worth(part))
}

pub fn Habit.strength(self, part: Part) -> Int {
  claim result == @exact_strength(part) and result >= 1

  @instinct + @credits.sum(credit => credit.worth(part))
}

// The people whose praise still counts, beginning with the one whose counts most in this part.
pub fn Habit.encouragers(self, part: Part) -> List<Text> {
  claim every person: Text { result.has(person) == (@praise_from(person, part) > 0) }
  claim if has_one_each(@credits) {
    every i, person in result {
      every j in 0..i {
        result[j] != person and @praise_from(result[j], part) >= @praise_from(person, part)
      }
    }
  }

  @credits.sorted_by(credit => -credit.worth(part)).map(credit => credit.person_id)
}

pub fn Habit.praised(self, person_id: Str, part: Part) -> Habit {
  claim every then: Part {
    result.exact_strength(then) == @exact_strength(then) + (if then == part { 40 } else { 10 })
  }

  claim result.id == @id
    and result.activity == @activity
    and result.ticks == @ticks
    and result.instinct == @instinct
  claim if has_one_each(@credits) { has_one_each(result.credits) }

  // All of it goes to its giver's share for this part of the day.
  claim every person: Text, given: Part? {
    result.share_of(person, given)
      == @share_of(person, given) + (if person == person_id and given == part { 10 } else { 0 })
  }

  var habit = self
  match habit.credits.find_where(credit => credit.person_id == person_id) {
    some(at) => {
      was = habit.credits[at]
      habit.credits[at] = Credit { ..was, shares: with_praise(was.shares, part) }
    }
    none => habit.credits.push(Credit { person_id, shares: with_praise(no_shares, part) })
  }

  habit
}

fn with_praise(take shares: ByPart<Points>, part: Part) -> ByPart<Points> {
  shares.at(part) += points_for_praise
  shares
}

// A scolding takes a quarter from the instinct, and from every share of everyone's praise.
pub fn Habit.scolded(self) -> Habit {
  claim every part: Part {
    result.exact_strength(part) < @exact_strength(part) or result.exact_strength(part) == 1
  }

  claim result.has_no_more_praise(self)
  claim result.id == @id and result.activity == @activity and result.ticks == @ticks
  claim if has_one_each(@credits) {
    has_one_each(result.credits) and every person: Text, given: Part? {
      result.share_of(person, given) == @share_of(person, given) * 3 / 4
    }
  }

  Habit { ..self, instinct: max(1, @instinct * 3 / 4), credits: shrunk(@credits, 75) }
}

// Each day a tenth of each share is forgotten, and a scolded instinct recovers a little.
pub fn Habit.a_day_later(self) -> Habit {
  claim result.has_no_more_praise(self)
  claim result.id == @id and result.activity == @activity and result.ticks == @ticks
  claim if has_one_each(@credits) {
    has_one_each(result.credits) and every person: Text, given: Part? {
      result.share_of(person, given) == @share_of(person, given) * 9 / 10
    }
  }

  Habit { ..self, instinct: min(full_instinct, @instinct + 1), credits: shrunk(@credits, 90) }
}

pub spec fn Habit.has_no_more_praise(self, earlier: Habit) -> Bool {
  every person: Text, given: Part? { @share_of(person, given) <= earlier.share_of(person, given) }
}

// This rounds each share down, so that old praise ends up forgotten.
fn shrunk(credits: [Credit], percent_kept: Int) -> List<Credit> {
  require 0 <= percent_kept < 100
  claim every part: Part {
    result.sum(credit => credit.exact_worth(part))
      <= credits.sum(credit => credit.exact_worth(part)) - credits.size
  }

  claim every person: Text, given: Part? {
    points_of(result, person, given) <= points_of(credits, person, given)
  }

  claim if has_one_each(credits) { has_one_each(result) }
  claim if has_one_each(credits) {
    every person: Text, given: Part? {
      points_of(result, person, given) == points_of(credits, person, given) * percent_kept / 100
    }
  }

  var kept = List<Credit>()
  for at, credit in credits {
    invariant every one in kept {
      any earlier in credits[..at] { earlier.person_id == one.person_id }
    }

    if credit.shrunk(percent_kept) is some(rest) { kept.push(rest) }
  }

  kept
}

// Returns none if nothing is left.
fn Credit.shrunk(self, percent_kept: Int) -> Credit? {
  require 0 <= percent_kept < 100
  claim if result is some(rest) {
    rest.person_id == @person_id
      and every part: Part { rest.exact_worth(part) < @exact_worth(part) }
  }

  claim every given: Part? {
    left = result?.points(given) else 0
    left == @points(given) * percent_kept / 100 and left <= @points(given)
  }

  shares: ByPart<Points> = by_part(part => @shares.at(part) * percent_kept / 100)
  untimed = @untimed * percent_kept / 100
  if untimed == 0 and shares == no_shares { return none }
  Credit { person_id: @person_id, shares, untimed }
}
