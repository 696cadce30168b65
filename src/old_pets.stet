// A pet as it was saved before it had a daily routine, and what it becomes when it's read.
import tzdata
import server/store
import ../share/hunger { Hunger }
import ../share/profile { Profile }
import ./hours { part_of, zone_named }
import ./life { Entry, Habits, Life }
import ./state { Pet }

// No release saved an unknown zone, or an hour that a clock can't show.
pub data PetV1 { profile: Profile, zone: Text, life: LifeV1 }
  where tzdata.load(zone) is not none and -160_000_000 <= life.hour <= 160_000_000

pub PetV1 is store.Row

pub data LifeV1 {
  seed: Int,
  first_hour: Int,
  hour: Int,
  doing: Entry,
  hunger: Hunger,
  habits: Habits,
  next_habit_id: Int,
  jar: List<Text> = [],
  judged_by: List<Text> = [],
} where first_hour <= hour

pub fn PetV1.upgraded(take self) -> Pet {
  LifeV1 { seed, first_hour, hour, doing, hunger, habits, next_habit_id, jar, judged_by } = @life
  part = part_of(zone_named(@zone), hour)
  Pet {
    profile: @profile,
    life: Life {
      seed,
      zone: @zone,
      first_hour,
      hour,
      part,
      doing,
      hunger,
      habits,
      next_habit_id,
      jar,
      judged_by,
    },
  }
}
