// How a pet picks what to do with an hour.
import random
import ../share/day { Part }
import ../share/hunger { appetite, Hunger, urge }
import ./habit { Habit }
import ./life { has_no_gaps }

const times_sleepier_at_night = 5

// All that sways a pet's choice, besides its habits.
pub data Mood { hunger: Hunger, part: Part, sleeps_at_night: Bool }

// An activity's chance of being picked is its share of all the weights.
pub fn weight(habit: Habit, mood: Mood) -> Int {
  claim result == tickets(habit, mood)

  // Only an unticked part rules an activity out.
  claim result >= 0 and (result > 0) == habit.ticks.at(mood.part)

  if not habit.ticks.at(mood.part) { return 0 }
  kind = habit.activity.kind
  is_sleepy = mood.sleeps_at_night and mood.part is :night and kind is :rest
  sleepiness = if is_sleepy { times_sleepier_at_night } else { 1 }
  habit.strength(mood.part) * urge(kind, appetite(mood.hunger)) * sleepiness
}

// How many of an hour's tickets a habit should hold.
pub spec fn tickets(habit: Habit, mood: Mood) -> Int {
  usual = habit.exact_strength(mood.part) * urge(habit.activity.kind, appetite(mood.hunger))
  match (habit.ticks.at(mood.part), mood.part, habit.activity.kind) {
    (false, _, _) => 0
    (true, :night, :rest) if mood.sleeps_at_night => 5 * usual
    else => usual
  }
}

pub spec fn all_tickets(habits: [Habit], mood: Mood) -> Int {
  habits.sum(habit => tickets(habit, mood))
}

pub fn total_weight(habits: [Habit], mood: Mood) -> Int {
  claim result == all_tickets(habits, mood)
  claim if has_no_gaps(habits) { result >= 1 }  // There's always something to do.

  habits.sum(habit => weight(habit, mood))
}

pub fn pick(habits: [Habit], mood: Mood, seed: Int, hour: Int) -> Habit {
  claim habits.has(result) and result.ticks.at(mood.part)
  claim holds(result, habits, mood, draw(seed, hour, total_weight(habits, mood)))

  winner(habits, mood, draw(seed, hour, total_weight(habits, mood)))
}

// The dice for each hour come from the pet's seed and the hour's number. So it makes no difference
// when an hour is worked out, or who is visiting then.
fn draw(seed: Int, hour: Int, ticket_count: Int) -> Int {
  var dice = random.stream(seed, hour)
  dice.below(ticket_count)
}

// The tickets are numbered from 0, and handed out in the list's order.
spec fn holds(holder: Habit, habits: [Habit], mood: Mood, ticket: Int) -> Bool {
  any i, habit in habits {
    habit == holder and 0 <= ticket - all_tickets(habits[..i], mood) < tickets(habit, mood)
  }
}

fn winner(habits: [Habit], mood: Mood, ticket: Int) -> Habit {
  require ticket >= 0
  claim habits.has(result) and result.ticks.at(mood.part)
  claim holds(result, habits, mood, ticket)

  var passed = 0
  for at, habit in habits {
    invariant passed == all_tickets(habits[..at], mood) and passed <= ticket

    passed += weight(habit, mood)
    if ticket < passed { return habit }
  }

  panic("every ticket has a holder")
}
