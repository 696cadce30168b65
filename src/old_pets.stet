// A pet as it was saved before it had a daily routine, and what it becomes when it's read.
import tzdata
import server/store
import ../share/activity { Activity }
import ../share/day { all_day, Part }
import ../share/hunger { Hunger }
import ../share/profile { Profile }
import ./habit { Credit, Habit, Instinct }
import ./hours { part_of, zone_named }
import ./life { Entry, has_no_gaps, Life }
import ./state { Pet }

// No release saved an unknown zone, or an hour that a clock can't show.
pub data PetV1 { profile: Profile, zone: Text, life: LifeV1 }
  where tzdata.load(zone) is not none and -160_000_000 <= life.hour <= 160_000_000

pub PetV1 is store.Row

pub data LifeV1 {
  seed: Int,
  first_hour: Int,
  hour: Int,
  doing: Entry,
  hunger: Hunger,
  habits: HabitsV1,
  next_habit_id: Int,
  jar: List<Text> = [],
  judged_by: List<Text> = [],
} where first_hour <= hour

pub type HabitsV1 = List<HabitV1> where not it.is_empty()

pub data HabitV1 {
  id: Int,
  activity: Activity,
  instinct: Instinct = 20,
  credits: List<CreditV1> = [],
}

pub data CreditV1 { person_id: Text, points: PointsV1 }
pub type PointsV1 = Int where it >= 1

pub fn PetV1.upgraded(take self) -> Pet {
  claim never panics

  LifeV1 { seed, first_hour, hour, doing, hunger, habits, next_habit_id, jar, judged_by } = @life
  part = part_of(zone_named(@zone), hour)
  all_day_habits = habits.map(habit => habit.upgraded())
  prove all_day_habits[0].ticks == all_day and has_no_gaps(all_day_habits)
  Pet {
    profile: @profile,
    life: Life {
      seed,
      zone: @zone,
      sleeps_at_night: false,
      first_hour,
      hour,
      part,
      doing,
      hunger,
      habits: all_day_habits,
      next_habit_id,
      jar,
      judged_by,
    },
  }
}

fn HabitV1.upgraded(self) -> Habit {
  // It's allowed all day, and is as strong in each part as it was before.
  claim result.ticks == all_day
  claim every part: Part {
    result.exact_strength(part) == @instinct + @credits.sum(credit => credit.points)
  }

  credits = @credits.map(credit => Credit { person_id: credit.person_id, untimed: credit.points })
  Habit { id: @id, activity: @activity, instinct: @instinct, credits }
}
