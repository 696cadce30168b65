// Proves that what its activities are called never sways a pet. Nothing calls this code, which
// is only proved.
import zone { Zone }
import ../share/activity { Activity }
import ./choice { all_tickets, Mood, pick, tickets }
import ./habit { Habit }
import ./life { Entry, Life }

spec fn are_alike(ones: [Habit], others: [Habit]) -> Bool {
  ones.size == others.size and every i, one in ones { one.differs_only_in_name(others[i]) }
}

// The two pets, and the hours that they're living, differ only in the names of their activities.
pub spec fn are_twins(one: Life, other: Life) -> Bool {
  activity = Activity { ..other.doing.activity, name: one.doing.activity.name }
  one == Life { ..other, habits: one.habits, doing: Entry { ..other.doing, activity } }
    and are_alike(one.habits, other.habits)
}

// An hour later they're still twins, and so they spend every hour alike.
pub fn twins_stay_twins(one: Life, other: Life, home: Zone) -> (Life, Life) {
  claim if are_twins(one, other) { are_twins(result.0, result.1) }

  (next, twin) = (one.an_hour_later(home), other.an_hour_later(home))
  proof {
    if are_twins(one, other) {
      prove are_alike(next.habits, twin.habits)
      picks_alike(next.habits, twin.habits, next.mood(next.part), next.seed, next.hour)
    }
  }

  (next, twin)
}

proof fn have_same_tickets(ones: [Habit], others: [Habit], mood: Mood, count: Int) {
  require are_alike(ones, others) and 0 <= count <= ones.size
  claim all_tickets(ones[..count], mood) == all_tickets(others[..count], mood)

  if count > 0 { have_same_tickets(ones, others, mood, count - 1) }
}

// A habit's tickets all come before those of any later one.
proof fn tickets_are_in_order(habits: [Habit], mood: Mood, at: Int, later: Int) {
  require 0 <= at < later <= habits.size
  claim all_tickets(habits[..at], mood) + tickets(habits[at], mood)
    <= all_tickets(habits[..later], mood)

  prove tickets(habits[later - 1], mood) >= 0

  if at < later - 1 { tickets_are_in_order(habits, mood, at, later - 1) }
}

proof fn picks_alike(ones: [Habit], others: [Habit], mood: Mood, seed: Int, hour: Int) {
  require are_alike(ones, others)
  require pick(ones, mood, seed, hour) returns _ and pick(others, mood, seed, hour) returns _
  claim pick(ones, mood, seed, hour).differs_only_in_name(pick(others, mood, seed, hour))

  prove every count in 0..=ones.size {
    all_tickets(ones[..count], mood) == all_tickets(others[..count], mood)
  } by {
    have_same_tickets(ones, others, mood, count)
  }

  prove all_tickets(ones, mood) == all_tickets(others, mood)
  prove every i, one in ones { tickets(one, mood) == tickets(others[i], mood) }
  prove every later in 0..ones.size, at in 0..later {
    all_tickets(ones[..at], mood) + tickets(ones[at], mood) <= all_tickets(ones[..later], mood)
  } by {
    tickets_are_in_order(ones, mood, at, later)
  }
}
