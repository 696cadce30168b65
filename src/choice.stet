// How a pet picks what to do with an hour.
import random
import ../share/day { Part }
import ../share/hunger { appetite, Hunger, urge }
import ./habit { Habit }

const times_sleepier_at_night = 5

// All that sways a pet's choice, besides its habits.
pub data Mood { hunger: Hunger, part: Part, sleeps_at_night: Bool }

// An activity's chance of being picked is its share of all the weights.
pub fn weight(habit: Habit, mood: Mood) -> Int {
  if not habit.ticks.at(mood.part) { return 0 }
  kind = habit.activity.kind
  is_sleepy = mood.sleeps_at_night and mood.part is :night and kind is :rest
  habit.strength(mood.part) * urge(kind, appetite(mood.hunger))
    * if is_sleepy { times_sleepier_at_night } else { 1 }
}

// The dice for each hour come from the pet's seed and the hour's number. So it makes no difference
// when an hour is worked out, or who is visiting then.
pub fn pick(habits: [Habit], mood: Mood, seed: Int, hour: Int) -> Habit {
  claim habits.has(result) and result.ticks.at(mood.part)

  var dice = random.stream(seed, hour)
  winner(habits, mood, dice.below(habits.sum(habit => weight(habit, mood))))
}

// Each habit holds as many tickets as its weight.
fn winner(habits: [Habit], mood: Mood, ticket: Int) -> Habit {
  require ticket >= 0
  claim habits.has(result) and result.ticks.at(mood.part)

  var passed = 0
  for habit in habits {
    passed += weight(habit, mood)
    if ticket < passed { return habit }
  }

  panic("every ticket has a holder")
}
