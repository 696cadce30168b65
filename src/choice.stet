// How a pet picks what to do with an hour.
import random
import ../share/hunger { appetite, Hunger, urge }
import ./habit { Habit }

// An activity's chance of being picked is its share of all the weights.
pub fn weight(habit: Habit, hunger: Hunger) -> Int {
  habit.strength() * urge(habit.activity.kind, appetite(hunger))
}

// The dice for each hour come from the pet's seed and the hour's number. So it makes no difference
// when an hour is worked out, or who is visiting then.
pub fn pick(habits: [Habit], hunger: Hunger, seed: Int, hour: Int) -> Habit {
  claim habits.has(result)

  var dice = random.stream(seed, hour)
  winner(habits, hunger, dice.below(habits.sum(habit => weight(habit, hunger))))
}

// Each habit holds as many tickets as its weight.
fn winner(habits: [Habit], hunger: Hunger, ticket: Int) -> Habit {
  claim habits.has(result)

  var passed = 0
  for habit in habits {
    passed += weight(habit, hunger)
    if ticket < passed { return habit }
  }

  panic("every ticket has a holder")
}
