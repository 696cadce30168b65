// What each act does to a pet, and when it's refused.
import ../share/act { Act }
import ../share/day { Part }
import ../share/hunger { appetite }
import ./life { Life }
import ./life_rules { follows_from_act, is_fair_edit }

pub const max_treats_each = 3

pub type Obstacle = already_judged | off_the_list | full | jar_full

// Returns what stands in the way of this act, or none if nothing does.
pub fn obstacle(life: Life, person_id: Str, act: Act) -> Obstacle? {
  match act {
    :praise | :scolding if life.judged_by.has(person_id) => :already_judged
    :praise | :scolding if present_habit(life) is none => :off_the_list
    :meal if appetite(life.hunger) is :full => :full
    :treat if life.jar.count(giver => giver == person_id) >= max_treats_each => :jar_full
    else => none
  }
}

// The position of the habit that the pet is acting on, unless that has just been removed.
fn present_habit(life: Life) -> Size? {
  life.habits.find_where(habit => habit.id == life.doing.habit_id)
}

pub fn apply(edit life: Life, person_id: Str, act: Act) {
  // A refusal changes nothing, and no act changes the hour that's under way.
  claim fails == (obstacle(old life, person_id, act) is not none)
  claim if fails { identical(life, old life) }
  claim life.hour == old life.hour and life.doing == old life.doing

  // Praise strengthens what the pet is doing, and is credited to the person who gave it, for the
  // part of the day in which the hour began.
  claim if succeeds and act is :praise {
    any i, habit in old life.habits {
      habit.id == life.doing.habit_id
        and life.habits[i].share_of(person_id, life.part)
          == habit.share_of(person_id, life.part) + 10
        and every part: Part {
          life.habits[i].exact_strength(part)
            == habit.exact_strength(part) + (if part == life.part { 40 } else { 10 })
        }
    }
  }

  // Nobody is credited with praise that they didn't give, or for another part of the day.
  claim every i, habit in old life.habits {
    every person: Text, given: Part? {
      if person != person_id or given != life.part or act is not :praise {
        life.habits[i].share_of(person, given) <= habit.share_of(person, given)
      }
    }
  }

  // No other habit changes, and food teaches nothing.
  claim life.habits.size == old life.habits.size
  claim every i, habit in old life.habits {
    if habit.id != life.doing.habit_id or act is :meal | :treat { life.habits[i] == habit }
  }

  // A scolding never encourages anything.
  claim if act is :scolding {
    every i, habit in old life.habits {
      every part: Part {
        life.habits[i].exact_strength(part) <= habit.exact_strength(part)
      }
    }
  }

  // All that a treat does is wait in the jar, in its giver's name.
  claim if act is :treat { identical(life, Life { ..old life, jar: life.jar }) }
  claim if succeeds and act is :treat { life.jar == old life.jar + [Text(person_id)] }

  // All that a meal does is end its hunger.
  claim if succeeds and act is :meal { identical(life, Life { ..old life, hunger: 0 }) }

  // This is what the store's rules ask of an act.
  claim life.has_same_routine(old life) and is_fair_edit(old life, life)
  claim if succeeds { follows_from_act(old life, life, person_id, act) }

  if obstacle(life, person_id, act) is some(reason) { fail reason }
  match act {
    :meal => life.hunger = 0
    :treat => life.jar.push(person_id)
    :praise | :scolding => {
      at = present_habit(life) else panic("that would be an obstacle")
      habit = life.habits[at]
      life.habits[at] = if act is :praise {
        habit.praised(person_id, life.part)
      } else {
        habit.scolded()
      }

      life.judged_by.push(person_id)
    }
  }
}
