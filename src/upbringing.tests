import ./life { Entry }
import ./samples { newborn }

test "each person may praise or scold once in an hour" {
  var life = newborn()
  apply(edit life, "ann", each(:praise, :scolding))
  expect apply(edit life, "ann", each(:praise, :scolding)) fails :already_judged
  apply(edit life, "bo", :praise)
  apply(edit life, "ann", :meal)
  _ = life.live_through(1_001)
  apply(edit life, "ann", :praise)
}

test "a meal ends its hunger, and a full pet won't eat" {
  var life = Life { ..newborn(), hunger: each(20, 100) }
  apply(edit life, "ann", :meal)
  expect life.hunger == 0
  life.hunger = 19
  expect apply(edit life, "bo", :meal) fails :full
}

test "each person may have three treats waiting" {
  var life = newborn()
  for _ in 0..3 { apply(edit life, "gus", :treat) }
  expect apply(edit life, "gus", :treat) fails :jar_full
  apply(edit life, "bo", :treat)
  _ = life.live_through(1_001)
  apply(edit life, "gus", :treat)
  expect life.jar == ["gus", "gus", "bo", "gus"]
}

type Someone = ann | bo | cy
type Gap = Int where 0 <= it <= 30
type Step = pass(Gap) | look | care(Someone, Act)

fn history(seed: Int, steps: [Step], with_looks: Bool) -> (Life, List<Entry>) {
  var life = newborn(seed), diary = List<Entry>(), hour = 1_000
  for step in steps {
    match step {
      :pass(gap) => hour += gap
      :look => if with_looks { diary.append(life.live_through(hour)) }
      :care(person, act) => {
        diary.append(life.live_through(hour))
        if obstacle(life, person.name, act) is none { apply(edit life, person.name, act) }
      }
    }
  }

  diary.append(life.live_through(hour))
  (life, diary)
}

test "extra looks change nothing, whatever care comes between them" (seed: Int, steps: List<Step>) {
  expect history(seed, steps, with_looks: true) == history(seed, steps, with_looks: false)
}
