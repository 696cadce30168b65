// What the organizer's edits do to a pet, and when they're refused. Each is named after its
// mutation, in activities.stet or pet_settings.stet.
import calls
import tzdata
import unicode
import ../share/activity { Listing }
import ../share/day { Part }
import ../share/isolation { isolated }
import ../share/refusals { renamed_elsewhere }
import ./activity_names
import ./gaps { explain_gaps, without_gaps }
import ./habit { Habit }
import ./life { Life }
import ./life_rules { is_fair_routine_edit }
import ./listings { new_habit }
import ./rewording { are_twins }

pub fn add(edit life: Life, listing: Listing) {
  claim if succeeds { is_fair_routine_edit(old life, life) }

  var habits: List<Habit> = copy life.habits
  habits.push(new_habit(habits, life.next_habit_id, listing))
  life.habits = without_gaps(habits)
  life.next_habit_id += 1
}

pub fn set_tick(edit life: Life, id: Int, part: Part, is_allowed: Bool) {
  claim if succeeds { is_fair_routine_edit(old life, life) }

  var habits: List<Habit> = copy life.habits
  at = position_of(habits, id)
  habits[at].ticks.at(part) = is_allowed
  life.habits = without_gaps(habits)
}

pub fn rename(edit life: Life, id: Int, seen_name: Str, typed: Str) {
  claim if succeeds { is_fair_routine_edit(old life, life) }

  // That one habit gets the name that was typed, and nothing else changes.
  claim life.doing == old life.doing and are_twins(life, old life)
  claim if succeeds {
    any at, was in old life.habits {
      was.id == id
        and was.activity.name == seen_name
        and life.habits[at].activity.name == unicode.trim(typed)
        and every i, other in old life.habits { i == at or life.habits[i] == other }
    }
  }

  at = position_as_seen(life.habits, id, seen_name, :rename)
  life.habits[at].activity.name = activity_names.new_name_for(life.habits, at, typed)
}

pub fn remove(edit life: Life, id: Int, seen_name: Str) {
  claim if succeeds { is_fair_routine_edit(old life, life) }
  claim if succeeds { lost_only(old life.habits, life.habits, id, seen_name) }

  _ = position_as_seen(life.habits, id, seen_name, :remove)
  kept = life.habits.filter(habit => habit.id != id)
  if kept.is_empty() {
    fail calls.invalid("A pet needs at least one thing to do. {explain_gaps(kept)}")
  }

  life.habits = without_gaps(kept)
}

// The habit that has gone had this id and this name, and the others are as they were.
spec fn lost_only(was: [Habit], now: [Habit], id: Int, name: Str) -> Bool {
  opaque

  was.any(habit => habit.id == id and habit.activity.name == name)
    and now == was.filter(habit => habit.id != id)
}

pub fn set_zone(edit life: Life, zone: Str) {
  claim if succeeds { is_fair_routine_edit(old life, life) }

  if tzdata.load(zone) is none { fail calls.invalid("That isn't a time zone.", field: "zone") }
  life.zone = zone
}

pub fn set_sleep(edit life: Life, is_on: Bool) {
  claim is_fair_routine_edit(old life, life)

  life.sleeps_at_night = is_on
}

fn position_of(habits: [Habit], id: Int) -> Size {
  habits.find_where(habit => habit.id == id)
    else fail calls.invalid("That's no longer on the list.")
}

type Attempt = rename | remove

// Like `position_of`, but also refuses if the habit no longer has the name that the screen showed.
fn position_as_seen(habits: [Habit], id: Int, seen_name: Str, attempt: Attempt) -> Size {
  claim if succeeds {
    result < habits.size and habits[result].id == id and habits[result].activity.name == seen_name
  }

  at = position_of(habits, id)
  name = habits[at].activity.name
  if name == seen_name { return at }

  news = "Another screen has renamed it “{isolated(name)}”."
  match attempt {
    :rename => fail calls.invalid(news).with_code(renamed_elsewhere)
    :remove => fail calls.invalid("Nothing was removed. {news}")
  }
}
