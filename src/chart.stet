// Working out the chart of a pet's habits.
import ../share/activity { Activity }
import ../share/day { by_part, ByPart, Part, Ticks }
import ./choice { all_tickets, Mood, tickets, total_weight, weight }
import ./habit { Habit }
import ./life { Life }
import ./state { State }

// How much one person's praise counts in each part of the day.
pub data PraiseShare { key person_id: Text, name: Text, points: ByPart<Int> }

// `percent_chance` is how likely the pet would be to pick this, as hungry as it is now.
pub data HabitBar {
  key id: Int,
  activity: Activity,
  ticks: Ticks,
  strength: ByPart<Int>,
  instinct: Int,
  praise: List<PraiseShare>,
  percent_chance: ByPart<Int>,
}

pub fn bars_for(db: State, pet_id: Str, life: Life) -> List<HabitBar> {
  claim result.size == life.habits.size
  claim every i, bar in result { bar.shows(life.habits[i], life) }

  totals = by_part(part => total_weight(life.habits, life.mood(part)))
  life.habits.map(habit => HabitBar {
    id: habit.id,
    activity: habit.activity,
    ticks: habit.ticks,
    strength: by_part(part => habit.strength(part)),
    instinct: habit.instinct,
    praise: habit.credits.map(credit => PraiseShare {
      person_id: credit.person_id,
      name: db.name_in(pet_id, credit.person_id),
      points: by_part(part => credit.worth(part)),
    }),
    percent_chance: by_part(part => percent(weight(habit, life.mood(part)), totals.at(part))),
  })
}

// For each part of the day, it has the habit's strength, and its share of the tickets that the pet
// would draw from then.
pub spec fn HabitBar.shows(self, habit: Habit, life: Life) -> Bool {
  @id == habit.id and @activity == habit.activity and @ticks == habit.ticks and every part: Part {
    mood = Mood { hunger: life.hunger, part, sleeps_at_night: life.sleeps_at_night }
    @strength.at(part) == habit.exact_strength(part)
      and is_nearest_percent(
        @percent_chance.at(part),
        tickets(habit, mood),
        all_tickets(life.habits, mood),
      )
  }
}

spec fn is_nearest_percent(shown: Int, share: Int, total: Int) -> Bool {
  total > 0 and -total <= 2 * (shown * total - 100 * share) <= total
}

fn percent(share: Int, total: Int) -> Int {
  require share >= 0 and total > 0
  claim is_nearest_percent(result, share, total)

  (share * 100 + total / 2) / total
}
