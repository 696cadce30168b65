// The list of things that a pet can do and when, and the habits that it has formed for them.
import calls
import unicode
import server/backend { Tx, User }
import ../share/activity { Activity, Listing, max_activities, renamed_elsewhere, TypedActivity }
import ../share/day { by_part, ByPart, Part, Ticks }
import ../share/isolation { isolated }
import ../share/press { Press }
import ./access
import ./activity_names
import ./choice { all_tickets, Mood, tickets, total_weight, weight }
import ./habit { Habit }
import ./life { Habits, has_no_gaps, Life }
import ./life_rules {
  activities_stay_apart_for_claims, got_new_routine, has_different_ids, is_fair_edit, is_untaught,
}
import ./names
import ./rewording { are_twins }
import ./state { State }
import ./visits { present_pet }

// How much one person's praise counts in each part of the day.
pub data PraiseShare { key person_id: Text, name: Text, points: ByPart<Int> }

// `percent_chance` is how likely the pet would be to pick this, as hungry as it is now.
pub data HabitBar {
  key id: Int,
  activity: Activity,
  ticks: Ticks,
  strength: ByPart<Int>,
  instinct: Int,
  praise: List<PraiseShare>,
  percent_chance: ByPart<Int>,
}

export query habits(user: User, db: State, pet_id: Text) -> List<HabitBar> {
  claim if succeeds {
    db.saved_pet(pet_id) is some(pet)
      and result.size == pet.life.habits.size
      and every i, bar in result { bar.shows(pet.life.habits[i], pet.life) }
  }

  life = access.visitor(db, user, pet_id, :look).pet(db).life
  totals = by_part(part => total_weight(life.habits, life.mood(part)))
  life.habits.map(habit => HabitBar {
    id: habit.id,
    activity: habit.activity,
    ticks: habit.ticks,
    strength: by_part(part => habit.strength(part)),
    instinct: habit.instinct,
    praise: habit.credits.map(credit => PraiseShare {
      person_id: credit.person_id,
      name: db.name_in(pet_id, credit.person_id),
      points: by_part(part => credit.worth(part)),
    }),
    percent_chance: by_part(part => percent(weight(habit, life.mood(part)), totals.at(part))),
  })
}

// For each part of the day, it has the habit's strength, and its share of the tickets that the pet
// would draw from then.
spec fn HabitBar.shows(self, habit: Habit, life: Life) -> Bool {
  @id == habit.id and @activity == habit.activity and @ticks == habit.ticks and every part: Part {
    mood = Mood { hunger: life.hunger, part, sleeps_at_night: life.sleeps_at_night }
    @strength.at(part) == habit.exact_strength(part)
      and is_nearest_percent(
        @percent_chance.at(part),
        tickets(habit, mood),
        all_tickets(life.habits, mood),
      )
  }
}

spec fn is_nearest_percent(shown: Int, share: Int, total: Int) -> Bool {
  total > 0 and -total <= 2 * (shown * total - 100 * share) <= total
}

fn percent(share: Int, total: Int) -> Int {
  require share >= 0 and total > 0
  claim is_nearest_percent(result, share, total)

  (share * 100 + total / 2) / total
}

export mutation add(
  user: User,
  edit db: State,
  edit tx: Tx,
  pet_id: Text,
  activity: TypedActivity,
  ticks: Ticks,
  _press: Press = "",
) {
  var pet = present_pet(edit db, access.visitor(db, user, pet_id, :organize), tx.now)
  learn(edit pet.life, Listing { activity, ticks })
  db.save_pet(pet_id, pet)
}

fn learn(edit life: Life, listing: Listing) {
  claim if succeeds {
    got_new_routine(old life, life) and is_fair_edit(old life, life)
  }

  var habits: List<Habit> = copy life.habits
  habits.push(new_habit(habits, life.next_habit_id, listing))
  life.habits = without_gaps(habits)
  life.next_habit_id += 1
}

// This changes just one tick, so that a screen that's out of date can't undo another.
export mutation set_tick(
  user: User,
  edit db: State,
  edit tx: Tx,
  pet_id: Text,
  id: Int,
  part: Part,
  is_allowed: Bool,
) {
  var pet = present_pet(edit db, access.visitor(db, user, pet_id, :organize), tx.now)
  reschedule(edit pet.life, id, part, is_allowed)
  db.save_pet(pet_id, pet)
}

fn reschedule(edit life: Life, id: Int, part: Part, is_allowed: Bool) {
  claim if succeeds {
    got_new_routine(old life, life) and is_fair_edit(old life, life)
  }

  var habits: List<Habit> = copy life.habits
  at = position_of(habits, id)
  habits[at].ticks.at(part) = is_allowed
  life.habits = without_gaps(habits)
}

// `seen_name` is what it was called when the control was opened. The pet catches up first, so that
// the hours that have begun keep the old name, whether or not anyone had looked at them.
//
// `name` is plain text, where `add` has a TypedName. A type would refuse it before we could say
// that the screen is out of date, and with one message for both a blank name and a long one.
export mutation rename(
  user: User,
  edit db: State,
  edit tx: Tx,
  pet_id: Text,
  id: Int,
  seen_name: Text,
  name: Text,
  _press: Press = "",
) {
  var pet = present_pet(edit db, access.visitor(db, user, pet_id, :organize), tx.now)
  reword(edit pet.life, id, seen_name, name)
  db.save_pet(pet_id, pet)
}

fn reword(edit life: Life, id: Int, seen_name: Str, typed: Str) {
  // That one habit gets the name that was typed, and nothing else changes.
  claim life.doing == old life.doing and are_twins(life, old life)
  claim if succeeds {
    any at, was in old life.habits {
      was.id == id
        and was.activity.name == seen_name
        and life.habits[at].activity.name == unicode.trim(typed)
        and every i, other in old life.habits { i == at or life.habits[i] == other }
    }
  }

  // This is what the store's rules ask of an edit.
  claim if succeeds {
    got_new_routine(old life, life) and is_fair_edit(old life, life)
  }

  at = position_of(life.habits, id)
  present_name = life.habits[at].activity.name
  if present_name != seen_name {
    fail calls.invalid("Another screen has renamed it “{isolated(present_name)}”.")
      .with_code(renamed_elsewhere)
  }

  life.habits[at].activity.name = activity_names.new_name_for(life.habits, at, typed)
}

fn position_of(habits: [Habit], id: Int) -> Size {
  habits.find_where(habit => habit.id == id)
    else fail calls.invalid("That's no longer on the list.")
}

// `seen_name` is what the question called it. If the pet is doing it, it finishes the hour.
export mutation remove(
  user: User,
  edit db: State,
  edit tx: Tx,
  pet_id: Text,
  id: Int,
  seen_name: Text,
) {
  var pet = present_pet(edit db, access.visitor(db, user, pet_id, :organize), tx.now)
  forget(edit pet.life, id, seen_name)
  db.save_pet(pet_id, pet)
}

fn forget(edit life: Life, id: Int, seen_name: Str) {
  claim if succeeds { lost_only(old life.habits, life.habits, id, seen_name) }

  // This is what the store's rules ask of an edit.
  claim if succeeds {
    got_new_routine(old life, life) and is_fair_edit(old life, life)
  }

  check_not_renamed(life.habits, id, seen_name)
  kept = life.habits.filter(habit => habit.id != id)
  if kept.is_empty() {
    fail calls.invalid("A pet needs at least one thing to do. {explain_gaps(kept)}")
  }

  life.habits = without_gaps(kept)
}

fn check_not_renamed(habits: [Habit], id: Int, seen_name: Str) {
  claim if succeeds {
    habits.any(habit => habit.id == id and habit.activity.name == seen_name)
  }

  name = habits[position_of(habits, id)].activity.name
  if name != seen_name {
    fail calls.invalid("Nothing was removed. Another screen has renamed it “{isolated(name)}”.")
  }
}

// The habit that has gone had this id and this name, and the others are as they were.
spec fn lost_only(was: [Habit], now: [Habit], id: Int, name: Str) -> Bool {
  opaque

  was.any(habit => habit.id == id and habit.activity.name == name)
    and now == was.filter(habit => habit.id != id)
}

fn without_gaps(habits: [Habit]) -> Habits {
  claim succeeds == has_no_gaps(habits)
  claim if succeeds { identical(result[..], habits) }

  Habits.of(habits) else fail calls.invalid(explain_gaps(habits))
}

// Names each part of the day that has no activity, and each activity that has no part.
fn explain_gaps(habits: [Habit]) -> Text {
  idle = Part.all
    .filter(part => not habits.any(habit => habit.ticks.at(part)))
    .map(part => Text(part.during))
  unused = habits
    .filter(habit => not Part.all.any(part => habit.ticks.at(part)))
    .map(habit => Text("“{isolated(habit.activity.name)}”"))
  var gaps = List<Text>()
  if not idle.is_empty() { gaps.push("nothing to do {either(idle)}") }
  if not unused.is_empty() { gaps.push("no part of the day for {either(unused)}") }
  "That would leave {gaps.join(", and ")}."
}

// Gives "a, b or c".
fn either(items: [Text]) -> Text {
  last = items.size - 1
  if last == 0 { items[0] } else { "{items[..last].join(", ")} or {items[last]}" }
}

pub fn first_habits(listings: [Listing]) -> Habits {
  claim if succeeds {
    result.all(is_untaught)
      and has_different_ids(result)
      and activities_stay_apart_for_claims([], result)
  }

  var listed = List<Habit>()
  for id, listing in listings {
    invariant listed.size == id
      and every i, habit in listed { habit.id == i and is_untaught(habit) }
    invariant activities_stay_apart_for_claims([], listed)

    listed.push(new_habit(listed, id, listing))
  }

  if listed.is_empty() {
    fail calls.invalid("List at least one thing that it can do.")
  }

  without_gaps(listed)
}

fn new_habit(others: [Habit], id: Int, listing: Listing) -> Habit {
  claim if succeeds { result.id == id and is_untaught(result) }
  claim if succeeds { result.activity.name == unicode.trim(listing.activity.name) }
  claim if succeeds {
    not others.any(other => names.are_same(other.activity.name, result.activity.name))
  }

  activity = listing.activity.trimmed()
  activity_names.check_is_free(others, activity.name)
  if others.size >= max_activities {
    fail calls.invalid("A pet can only remember {max_activities} things to do.")
  }

  Habit { id, activity, ticks: listing.ticks }
}
