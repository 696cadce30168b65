// Making new habits from the activities that the organizer lists, at adoption or later.
import calls
import unicode
import ../share/activity { Listing, max_activities }
import ./activity_names
import ./gaps { without_gaps }
import ./habit { Habit }
import ./life { Habits }
import ./life_rules { activities_stay_apart_for_claims, has_different_ids, is_untaught }
import ./names

pub fn first_habits(listings: [Listing]) -> Habits {
  claim if succeeds {
    result.all(is_untaught)
      and has_different_ids(result)
      and activities_stay_apart_for_claims([], result)
  }

  var listed = List<Habit>()
  for id, listing in listings {
    invariant listed.size == id
      and every i, habit in listed { habit.id == i and is_untaught(habit) }
    invariant activities_stay_apart_for_claims([], listed)

    listed.push(new_habit(listed, id, listing))
  }

  if listed.is_empty() {
    fail calls.invalid("List at least one thing that it can do.")
  }

  without_gaps(listed)
}

pub fn new_habit(others: [Habit], id: Int, listing: Listing) -> Habit {
  claim if succeeds { result.id == id and is_untaught(result) }
  claim if succeeds { result.activity.name == unicode.trim(listing.activity.name) }
  claim if succeeds {
    not others.any(other => names.are_same(other.activity.name, result.activity.name))
  }

  activity = listing.activity.trimmed()
  activity_names.check_is_free(others, activity.name)
  if others.size >= max_activities {
    fail calls.invalid("A pet can only remember {max_activities} things to do.")
  }

  Habit { id, activity, ticks: listing.ticks }
}
