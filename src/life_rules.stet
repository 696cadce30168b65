// What a change may do to a pet's life. `alone` is what time alone would have made of the pet, and
// `life` is what's being saved. pet_rules.stet asks these of every pet that changes.
import ../share/act { Act }
import ../share/activity { Activity }
import ./habit { Habit, has_one_each }
import ./hours { part_of }
import ./life { Entry, Life, watched_hourly }
import ./names { are_same, old_pair_may_keep }

// ---- Any edit

// What the store's rules ask of any edit, whether it's an act or a change to the routine.
pub spec fn is_fair_edit(alone: Life, life: Life) -> Bool {
  opaque

  life.seed == alone.seed
    and life.first_hour == alone.first_hour
    and life.hour == alone.hour
    and life.part == alone.part
    and identical(life.doing, alone.doing)
    and spares_other_habits(alone, life)
    and (has_no_repeats(life) or not has_no_repeats(alone))
    and activities_stay_apart_for_claims(alone.habits, life.habits)
}

// Each habit is as strong as it was, or is the one that the pet is acting on, or is new and has no
// praise.
pub fn spares_other_habits(alone: Life, life: Life) -> Bool {
  claim if identical(life, alone) { result }

  life.habits.all(habit => {
    was_among(alone.habits, habit)
      or (habit.id == alone.doing.habit_id and alone.habits.any(was => was.id == habit.id))
      or (habit.id >= alone.next_habit_id and habit.credits.is_empty())
  })
}

// One of `habits` is this one, apart from its name and its ticks.
fn was_among(habits: [Habit], habit: Habit) -> Bool {
  habits.any(was => {
    activity = Activity { ..was.activity, name: habit.activity.name }
    habit == Habit { ..was, activity, ticks: habit.ticks }
  })
}

// An id stands for just one habit, now and later, and a habit has one credit for each person.
pub fn has_no_repeats(life: Life) -> Bool {
  life.doing.habit_id < life.next_habit_id
    and life.habits.all(habit => habit.id < life.next_habit_id and has_one_each(habit.credits))
    and has_different_ids(life.habits)
}

pub fn has_different_ids(habits: [Habit]) -> Bool {
  every i, habit in habits {
    every j in 0..i { habits[j].id != habit.id }
  }
}

// ---- An act

// The act has had its whole effect, in this person's name, and nothing else has changed.
pub fn follows_from_act(alone: Life, life: Life, person_id: Str, act: Act) -> Bool {
  match act {
    :meal => life == Life { ..alone, hunger: 0 }
    :treat => life == Life { ..alone, jar: alone.jar + [Text(person_id)] }
    :praise | :scolding => not alone.judged_by.has(person_id)
      and life
        == Life { ..alone, habits: life.habits, judged_by: alone.judged_by + [Text(person_id)] }
      and shapes_present_habit(alone, life, person_id, act)
  }
}

// `praised` and `scolded` are the commands' own helpers, so each has claims that say what it does.
fn shapes_present_habit(alone: Life, life: Life, person_id: Str, act: Act) -> Bool {
  at = alone.habits.find_where(habit => habit.id == alone.doing.habit_id) else return false
  was = alone.habits[at]
  life.habits.size == alone.habits.size
    and life.habits[at]
      == (if act is :praise { was.praised(person_id, alone.part) } else { was.scolded() })
    and every i, habit in alone.habits { i == at or life.habits[i] == habit }
}

// ---- An edit to the routine

// Its time zone or its sleep may have changed. Activities may have been given other names or ticks,
// or removed, or added under ids that have never been used.
pub fn is_routine_edit(alone: Life, life: Life) -> Bool {
  life == Life {
    ..alone,
    zone: life.zone,
    sleeps_at_night: life.sleeps_at_night,
    habits: life.habits,
    next_habit_id: life.next_habit_id,
  }
    and life.next_habit_id >= alone.next_habit_id
    and life.habits.all(habit => {
      was_among(alone.habits, habit) or (is_untaught(habit) and habit.id >= alone.next_habit_id)
    })
}

// All that the store's rules ask of an edit to the routine. Each function in routine_edits.stet
// claims this.
pub spec fn is_fair_routine_edit(alone: Life, life: Life) -> Bool {
  is_routine_edit(alone, life) and is_fair_edit(alone, life)
}

// ---- Activities' names
// This rule is stated once for the edits' claims, and once as code for the store to run. The first
// is opaque, so that a proof can take it whole, and the second is proved to agree with it.

// Each habit has kept its name, or else no other has it. An earlier release may have saved a pair.
pub spec fn activities_stay_apart_for_claims(was: [Habit], now: [Habit]) -> Bool {
  opaque

  every i, habit in now {
    name = habit.activity.name
    (any k in 0..was.size {
      was[k].id == habit.id and old_pair_may_keep(was[k].activity.name, name)
    }) or every j, other in now { j == i or not are_same(other.activity.name, name) }
  }
}

pub fn activities_stay_apart_for_rules(was: [Habit], now: [Habit]) -> Bool {
  claim result == activities_stay_apart_for_claims(was, now)

  every i, habit in now {
    name = habit.activity.name
    was.any(earlier => earlier.id == habit.id and old_pair_may_keep(earlier.activity.name, name))
      or every j, other in now { j == i or not are_same(other.activity.name, name) }
  }
}

// The rule compares with the saved pet, while a mutation's claims compare with the pet that has
// caught up. These claims tell the prover that the hours between leave the list as it was.
pub fn activities_stay_apart_since_saved(saved: Life, life: Life) -> Bool {
  spec alone = watched_hourly(saved, life.hour - saved.hour)
  claim if alone.has_same_routine(saved)
      and activities_stay_apart_for_claims(alone.habits, life.habits) {
    result
  }

  claim if life.has_same_routine(saved) { result }

  activities_stay_apart_for_rules(saved.habits, life.habits)
}

// ---- A new pet

// Nobody has done anything for it yet, and its first hour is spent on something that's allowed
// then.
pub fn is_newborn(life: Life, hour: Int) -> Bool {
  life.first_hour == hour
    and life.hour == hour
    and life.part == part_of(life.home(), hour)
    and life.sleeps_at_night
    and life.jar.is_empty()
    and life.judged_by.is_empty()
    and life.habits.all(is_untaught)
    and life.habits.any(
      habit => habit.ticks.at(life.part)
        and life.doing == Entry {
          habit_id: habit.id,
          activity: habit.activity,
          hunger: life.hunger,
          encouraged_by: [],
          treat_from: none,
        }
    )
}

pub fn is_untaught(habit: Habit) -> Bool {
  habit == Habit { id: habit.id, activity: habit.activity, ticks: habit.ticks }
}
