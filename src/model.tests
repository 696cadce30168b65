// Compares the whole server with a plain model of README.md's "How a pet works". The model shares
// no code with it. Only the server knows the dice, so the model is told each hour's activity.
import server/scenarios { kill, move_clock, start }
import ../share/act { Act }
import ../share/day { Part }
import ./activities
import ./care
import ./diary { is_hourly, Line, whole_diary }
import ./helpers { chewing, household, look, napping }
import ./main { play }

type Person = ann | bo | gus
type Gap = Int where 1 <= it <= 26
type Step = care(Person, Act) | pass(Gap) | set_back(Gap) | restart
type Steps = List<Step> where it.size <= 24

// `shares` has four for each Person in turn, from morning to night.
data PlainHabit { instinct: Int = 20, shares: List<Int> = List.filled(12, 0) }

// How much each Person's praise counts in this part of the day.
fn PlainHabit.points(self, part: Int) -> List<Int> {
  List.filled_by(
    3,
    person => @shares[person * 4..person * 4 + 4].sum() + 3 * @shares[person * 4 + part],
  )
}

fn part_at(clock: Int) -> Int {
  if clock < 7 or clock >= 22 { 3 } else if clock < 12 { 0 } else if clock < 17 { 1 } else { 2 }
}

data PlainHour { hunger: Int, points: List<Int>, treat_from: Text?, remarks: List<Text> = [] }

data PlainPet {
  doing: Int,
  part: Int = 0,
  hunger: Int = 30,
  habits: List<PlainHabit> = [PlainHabit {}, PlainHabit {}],
  jar: List<Person> = [],
  judges: List<Person> = [],
  hours: List<PlainHour> = [PlainHour { hunger: 30, points: [0, 0, 0], treat_from: none }],
}

fn PlainPet.begin_hour(edit self, doing: Int) {
  if @hours.size % 24 == 0 {
    for edit habit in @habits {
      habit.instinct = min(20, habit.instinct + 1)
      habit.shares = habit.shares.map(points => points * 9 / 10)
    }
  }

  @doing = doing
  @part = part_at((9 + @hours.size) % 24)
  @judges.clear()
  @hunger = min(100, @hunger + 3)
  var treat_from: Text? = none
  if @hunger >= 20 and not @jar.is_empty() {
    treat_from = Text(@jar.remove(0).name)
    @hunger -= 10
  }

  @hours.push(PlainHour { hunger: @hunger, points: @habits[doing].points(@part), treat_from })
}

// Returns false if the act is refused.
fn PlainPet.receive(edit self, person: Person, act: Act) -> Bool {
  if person is :gus and act is not :treat { return false }
  match act {
    :meal if @hunger >= 20 => @hunger = 0
    :treat if @jar.count(giver => giver == person) < 3 => @jar.push(person)
    :praise if not @judges.has(person) => @habits[@doing].shares[Int(person) * 4 + @part] += 10
    :scolding if not @judges.has(person) => {
      edit habit = @habits[@doing]
      habit.instinct = max(1, habit.instinct * 3 / 4)
      habit.shares = habit.shares.map(points => points * 3 / 4)
    }
    else => return false
  }

  if act is :praise | :scolding { @judges.push(person) }
  @hours[@hours.size - 1].remarks.push("{person.name} {act.name}")
  true
}

fn points_for(name: Str, points: [Int]) -> Int { points[Int(Person.from_name(name) else never)] }

fn praisers(points: [Int]) -> List<Text> {
  Person.all.filter(person => points[Int(person)] > 0).map(person => Text(person.name))
}

fn expect_agreement(line: Line, hour: PlainHour) {
  expect line.hunger == hour.hunger and line.treat_from == hour.treat_from
  expect line.remarks.map(remark => "{remark.name} {remark.act.name}") == hour.remarks
  expect line.encouraged_by.sorted() == praisers(hour.points)
  strengths = line.encouraged_by.map(name => points_for(name, hour.points))
  expect strengths == strengths.sorted().reversed()
}

fn compare(steps: [Step]) {
  home = household([napping, chewing])
  people = [home.ann, home.bo, home.gus]
  var model = PlainPet { doing: look(home.ann, home.id).habit_id }, clock = 0
  for step in steps {
    match step {
      :care(person, act) => {
        reply = people[Int(person)].post_call(Server.care.give(home.id, act, model.doing, ""))
        is_accepted = model.receive(person, act)
        expect if is_accepted { reply.status() == 200 } else { 400 <= reply.status() < 500 }
      }
      :pass(gap) => {
        move_clock(1h * gap)
        clock += gap
        lines = whole_diary(home.gus, home.id)
        expect lines.size == max(model.hours.size, clock + 1)
        for line in lines[model.hours.size..] {
          model.begin_hour(if line.activity == napping { 0 } else { 1 })
        }
      }
      :set_back(gap) => {
        move_clock(-1h * gap)
        clock -= gap
      }
      :restart => {
        kill()
        start([])
      }
    }
  }

  lines = whole_diary(home.bo, home.id)
  expect lines.size == model.hours.size and is_hourly(lines)
  for i, line in lines { expect_agreement(line, model.hours[i]) }
  for i, bar in home.ann.send(Server.activities.habits(home.id)) {
    for part in Part.all {
      (instinct, points) = (model.habits[i].instinct, model.habits[i].points(Int(part)))
      expect bar.instinct == instinct and bar.strength.at(part) == instinct + points.sum()
      expect bar.praise.map(share => share.name).sorted() == praisers(points)
      expect bar.praise.all(share => share.points.at(part) == points_for(share.name, points))
    }
  }
}

test "the server agrees with a plain model" (steps: Steps) with scenarios {
  set_time_limit(5m)
  play(() => compare(steps))
}

// Generated runs are mostly short, so here everyone keeps trying everything.
test "the server agrees with the model through five busy days" with scenarios {
  var steps = List<Step>()
  for round in 0..10 {
    for person in Person.all {
      steps.push(:care(person, if (round + Int(person)) % 4 == 3 { :scolding } else { :praise }))
      for act in Act.all { steps.push(:care(person, act)) }
    }

    steps.push(:pass(if round % 2 == 0 { 1 } else { 26 }))
    if round == 4 { steps.extend([:set_back(3), :restart]) }
  }

  play(() => compare(steps))
}
