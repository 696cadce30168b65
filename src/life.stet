// A pet's life, an hour at a time. Nothing here reads the clock or the store, so what a pet does
// depends only on its seed, its routine and how it has been treated.
import tzdata
import zone { Zone }
import ../share/activity { Activity }
import ../share/day { Part }
import ../share/hunger { appetite, Hunger }
import ./choice { Mood }
import ./habit { Habit }
import ./hours { part_of, zone_named }
import ./life_rules { has_different_ids, has_no_repeats, is_newborn, is_untaught }

const hunger_at_adoption = 30
const hunger_each_hour = 3
const hunger_per_treat = 10

// One hour of the diary, as things stood when that hour began.
pub data Entry {
  habit_id: Int,
  activity: Activity,
  hunger: Hunger,
  encouraged_by: List<Text>,
  treat_from: Text?,
}

// The entry is for this habit, which is allowed in this part of the day, and names just those whose
// praise of it still counts.
pub spec fn Entry.describes(self, habit: Habit, part: Part) -> Bool {
  opaque

  @habit_id == habit.id
    and @activity == habit.activity
    and habit.ticks.at(part)
    and @encouraged_by == habit.encouragers(part)
    and every person: Text {
      @encouraged_by.has(person) == (habit.praise_from(person, part) > 0)
    }
}

// Each part of the day has an activity, and each activity has a part.
pub type Habits = List<Habit> where has_no_gaps(it)

pub fn has_no_gaps(habits: [Habit]) -> Bool {
  Part.all.all(part => habits.any(habit => habit.ticks.at(part)))
    and habits.all(habit => Part.all.any(part => habit.ticks.at(part)))
}

// Hours are counted from 1970. `hour` is the latest that has been worked out, and `doing`
// is its entry.
pub data Life {
  seed: Int,
  zone: Text,  // the name of its time zone
  sleeps_at_night: Bool,
  first_hour: Int,
  hour: Int,
  part: Part,  // the one in which `hour` began, even if the pet has moved since
  doing: Entry,
  hunger: Hunger,
  habits: Habits,
  next_habit_id: Int,  // An id is never used twice, so late praise can't reach a newer habit.
  jar: List<Text> = [],  // who left each treat that's waiting, oldest first
  judged_by: List<Text> = [],  // who has praised or scolded it in this hour
} where first_hour <= hour

pub fn Life.new(seed: Int, zone: Text, hour: Int, habits: Habits) -> Life {
  claim any habit in result.habits { result.doing.describes(habit, result.part) }
  claim result.has_picked_fairly()
  claim if habits.all(is_untaught) { is_newborn(result, hour) }
  claim if habits.all(is_untaught) and has_different_ids(habits) { has_no_repeats(result) }

  hunger: Hunger = hunger_at_adoption
  part = part_of(zone_named(zone), hour)
  sleeps_at_night = true
  mood = Mood { hunger, part, sleeps_at_night }
  picked = choice.pick(habits, mood, seed, hour)
  doing = entry_for(picked, mood, none)
  prove if habits.all(is_untaught) { picked.credits.is_empty() and doing.encouraged_by == [] }
  next_habit_id = (habits.map(habit => habit.id).max() else 0) + 1
  Life {
    seed,
    zone,
    sleeps_at_night,
    first_hour: hour,
    hour,
    part,
    doing,
    hunger,
    habits,
    next_habit_id,
  }
}

pub fn Life.home(self) -> Zone { zone_named(@zone) }

// What it's doing, as the list now words it. `doing` keeps the name that the hour began with.
pub fn Life.present_activity(self) -> Activity {
  @habits.first_where(habit => habit.id == @doing.habit_id)?.activity else @doing.activity
}

// How it would feel in this part of the day, as hungry as it is now.
pub fn Life.mood(self, part: Part) -> Mood {
  Mood { hunger: @hunger, part, sleeps_at_night: @sleeps_at_night }
}

// It's doing what its dice pick from its habits, by its hunger and its routine.
spec fn Life.has_picked_fairly(self) -> Bool {
  mood = Mood { hunger: @hunger, part: @part, sleeps_at_night: @sleeps_at_night }
  @doing.describes(choice.pick(@habits, mood, @seed, @hour), @part)
}

pub fn Life.has_lived(self, hour: Int) -> Bool { @first_hour <= hour <= @hour }

// They agree on all that the organizer decides.
pub spec fn Life.has_same_routine(self, other: Life) -> Bool {
  @zone == other.zone
    and @sleeps_at_night == other.sleeps_at_night
    and @habits.size == other.habits.size
    and @next_habit_id == other.next_habit_id
    and every i, habit in other.habits {
      @habits[i].id == habit.id
        and @habits[i].activity == habit.activity
        and @habits[i].ticks == habit.ticks
    }
}

fn entry_for(habit: Habit, mood: Mood, treat_from: Text?) -> Entry {
  proved require habit.ticks.at(mood.part)
  claim result.describes(habit, mood.part)
  claim if habit.credits.is_empty() { result.encouraged_by.is_empty() }

  (hunger, encouraged_by) = (mood.hunger, habit.encouragers(mood.part))
  Entry { habit_id: habit.id, activity: habit.activity, hunger, encouraged_by, treat_from }
}

// `home` is its time zone, which takes too long to look up for each hour.
pub fn Life.an_hour_later(take self, home: Zone) -> Life {
  claim result.hour == @hour + 1 and result.first_hour == @first_hour and result.seed == @seed
  claim result.part == part_of(home, result.hour)
  claim any habit in result.habits { result.doing.describes(habit, result.part) }
  claim result.has_picked_fairly()

  // Time leaves its routine alone, and never adds to anyone's praise.
  claim result.has_same_routine(self)
  claim if has_no_repeats(self) { has_no_repeats(result) }
  claim every i, habit in @habits { result.habits[i].has_no_more_praise(habit) }

  // It gets hungrier, and then eats the oldest treat unless it's full.
  spec hungrier = min(100, old @hunger + 3)
  claim result.doing.hunger == result.hunger
  claim if hungrier >= 20 and not @jar.is_empty() {
    result.hunger == hungrier - 10
      and result.doing.treat_from == @jar[0]
      and result.jar == @jar[1..]
  } else {
    result.hunger == hungrier and result.doing.treat_from is none and result.jar == @jar
  }

  var next = Life { ..self, hour: @hour + 1, hunger: min(100, @hunger + hunger_each_hour) }
  next.part = part_of(home, next.hour)
  next.judged_by.clear()
  is_new_day = (next.hour - next.first_hour) % 24 == 0
  if is_new_day { next.habits = next.habits.map(habit => habit.a_day_later()) }
  treat_from = next.raid_jar()
  mood = next.mood(next.part)
  next.doing = entry_for(choice.pick(next.habits, mood, next.seed, next.hour), mood, treat_from)
  next
}

// A pet that isn't full eats the oldest treat. Returns who left it.
fn Life.raid_jar(edit self) -> Text? {
  if @jar.is_empty() or appetite(@hunger) is :full { return none }
  @hunger -= hunger_per_treat
  @jar.remove(0)
}

// Works out the hours up to and including `hour`, and returns their entries in order.
pub fn Life.live_through(edit self, hour: Int) -> List<Entry> {
  claim result.size == max(0, hour - old @hour) and @hour == old @hour + result.size
  claim @first_hour == old @first_hour and @has_same_routine(old self)
  claim if has_no_repeats(old self) { has_no_repeats(self) }
  claim if hour <= old @hour { identical(self, old self) }
  claim identical(self, watched_hourly(old self, result.size))
  claim every i in 0..result.size { result[i] == watched_hourly(old self, i + 1).doing }

  home = @home()
  var entries = List<Entry>()
  while @hour < hour {
    self = @an_hour_later(home)
    entries.push(@doing)
  }

  entries
}

// What becomes of a pet that's looked at every single hour.
pub spec fn watched_hourly(life: Life, hours: Int) -> Life {
  opaque

  if hours <= 0 { return life }
  earlier = watched_hourly(life, hours - 1)
  home = tzdata.load(earlier.zone) else return earlier  // Only known zones are saved.
  earlier.an_hour_later(home)
}

pub proof fn watching_adds_up(life: Life, first: Int, more: Int) {
  require first >= 0 and more >= 0
  claim identical(
    watched_hourly(watched_hourly(life, first), more),
    watched_hourly(life, first + more),
  )

  if more > 0 { watching_adds_up(life, first, more - 1) }
}

// Looking more often never changes what the pet does. One pet is left alone until `end`, and its
// twin is also looked at on the way. They end up the same, and so do their diaries.
pub fn an_extra_look_changes_nothing(life: Life, look: Int, end: Int) -> Bool {
  require look <= end
  claim result

  var alone = life, watched = life
  whole = alone.live_through(end)
  early = watched.live_through(look)
  late = watched.live_through(end)
  prove every more in 0..=late.size {
    identical(
      watched_hourly(watched_hourly(life, early.size), more),
      watched_hourly(life, early.size + more),
    )
  } by {
    watching_adds_up(life, early.size, more)
  }

  watched == alone and early + late == whole
}
