// Pets for the tests that need no server. helpers.tests has what the scenes share.
import ../share/activity { Activity, Kind }
import ./habit { Habit }
import ./life { Life }

// Rest, play, mischief and scrounging, with the ids 0 to 3.
pub fn one_of_each() -> List<Habit> {
  Kind.all.map(kind => Habit { id: Int(kind), activity: Activity { name: kind.name, kind } })
}

pub fn newborn(seed: Int = 7) -> Life { Life(seed, "UTC", 1_000, one_of_each()) }
