// Which names an activity may be given. The store's rule for that is in life_rules.stet.
import calls
import unicode
import ../share/activity { ActivityName, name_from }
import ../share/isolation { isolated }
import ./habit { Habit }
import ./names { are_same, old_pair_may_keep }

// For a new activity, whose name's type has already seen to its length.
pub fn check_is_free(others: [Habit], name: Str) {
  claim fails == others.any(other => are_same(other.activity.name, name))

  if others.any(other => are_same(other.activity.name, name)) {
    fail calls.invalid(already_listed(name))
  }
}

// Returns the new name for the habit that's `at` this position.
pub fn new_name_for(habits: [Habit], at: Size, typed: Str) -> ActivityName {
  claim if succeeds { result == unicode.trim(typed) }

  name = name_from(typed) else {
    reason = if typed.is_blank() { "Enter a name." } else { "Keep the name to 50 characters." }
    fail calls.invalid(reason, field: "name")
  }

  is_taken = any i, other in habits { i != at and are_same(other.activity.name, name) }
  if is_taken and not old_pair_may_keep(habits[at].activity.name, name) {
    fail calls.invalid(already_listed(name), field: "name")
  }

  name
}

fn already_listed(name: Str) -> Text { "“{isolated(name)}” is already on the list." }
