// Compares the whole server with a plain model of README.md's "How a pet works". The model shares
// no code with it. Only the server knows the dice, so the model is told each hour's activity.
import server/scenarios { kill, move_clock, start }
import ../share/act { Act }
import ../share/day { Part }
import ./activities
import ./care
import ./diary { Line }
import ./helpers { chewing, household, is_hourly, look, napping, whole_diary }
import ./main { play }
import ./pet_settings

type Person = ann | bo | gus
type Gap = Int where 1 <= it <= 26
type HabitId = Int where 0 <= it <= 1

// In India, an hour begins at half past.
table Place | zone: Str      | hours_ahead: Int {
  greenwich | "UTC"          | 0
  india     | "Asia/Kolkata" | 5
  japan     | "Asia/Tokyo"   | 9
}

// What Ann might type as an activity's name. `saved` is empty if that's never allowed.
table Wording | typed: Str                  | saved: Str {
  nap         | "napping"                   | "napping"
  loud_nap    | " NAPPING "                 | "NAPPING"
  chew        | "chewing slippers"          | "chewing slippers"
  sulk        | "sulking "                  | "sulking"
  wide_chew   | "chewing  slippers\u{3000}" | "chewing  slippers"
  blank       | "  "                        | ""
}

type Step =
  | care(Person, Act)
  | pass(Gap)
  | set_back(Gap)
  | restart
  | tick(HabitId, Part, Bool)
  | rename(HabitId, seen: Wording?, Wording)  // With no `seen`, her screen is up to date.
  | sleep(Bool)
  | move(Place)

type Steps = List<Step> where it.size <= 24

// `shares` has four for each Person in turn, from morning to night.
data PlainHabit {
  name: Text,
  instinct: Int = 20,
  shares: List<Int> = List.filled(12, 0),
  allowed: List<Bool> = List.filled(4, true),
}

// How much each Person's praise counts in this part of the day.
fn PlainHabit.points(self, part: Int) -> List<Int> {
  List.filled_by(
    3,
    person => @shares[person * 4..person * 4 + 4].sum() + 3 * @shares[person * 4 + part],
  )
}

fn part_at(clock: Int) -> Int {
  if clock < 7 or clock >= 22 { 3 } else if clock < 12 { 0 } else if clock < 17 { 1 } else { 2 }
}

data PlainHour {
  name: Text,
  hunger: Int,
  points: List<Int>,
  treat_from: Text?,
  remarks: List<Text> = [],
}

data PlainPet {
  doing: Int,
  part: Int = 0,
  place: Place = :greenwich,
  sleeps: Bool = true,
  hunger: Int = 30,
  habits: List<PlainHabit> = [PlainHabit { name: napping.name }, PlainHabit { name: chewing.name }],
  jar: List<Person> = [],
  judges: List<Person> = [],
  hours: List<PlainHour> = [],
}

fn PlainPet.new(doing: Int) -> PlainPet {
  var pet = PlainPet { doing }
  name = pet.habits[doing].name
  pet.hours.push(PlainHour { name, hunger: 30, points: [0, 0, 0], treat_from: none })
  pet
}

fn PlainPet.begin_hour(edit self, doing: Int) {
  if @hours.size % 24 == 0 {
    for edit habit in @habits {
      habit.instinct = min(20, habit.instinct + 1)
      habit.shares = habit.shares.map(points => points * 9 / 10)
    }
  }

  @doing = doing
  @part = part_at((9 + @hours.size + @place.hours_ahead) % 24)
  expect @habits[doing].allowed[@part]
  @judges.clear()
  @hunger = min(100, @hunger + 3)
  var treat_from: Text? = none
  if @hunger >= 20 and not @jar.is_empty() {
    treat_from = Text(@jar.remove(0).name)
    @hunger -= 10
  }

  (name, points) = (@habits[doing].name, @habits[doing].points(@part))
  @hours.push(PlainHour { name, hunger: @hunger, points, treat_from })
}

// Returns false if the act is refused.
fn PlainPet.receive(edit self, person: Person, act: Act) -> Bool {
  if person is :gus and act is not :treat { return false }
  match act {
    :meal if @hunger >= 20 => @hunger = 0
    :treat if @jar.count(giver => giver == person) < 3 => @jar.push(person)
    :praise if not @judges.has(person) => @habits[@doing].shares[Int(person) * 4 + @part] += 10
    :scolding if not @judges.has(person) => {
      edit habit = @habits[@doing]
      habit.instinct = max(1, habit.instinct * 3 / 4)
      habit.shares = habit.shares.map(points => points * 3 / 4)
    }
    else => return false
  }

  if act is :praise | :scolding { @judges.push(person) }
  @hours[@hours.size - 1].remarks.push("{person.name} {act.name}")
  true
}

// Returns false if the change is refused. There are only two activities.
fn PlainPet.tick(edit self, id: Int, part: Int, is_allowed: Bool) -> Bool {
  has_another_part = any other in 0..4 { other != part and @habits[id].allowed[other] }
  if not is_allowed and not (has_another_part and @habits[1 - id].allowed[part]) { return false }
  @habits[id].allowed[part] = is_allowed
  true
}

fn words_of(name: Str) -> Text { name.lower_ascii().words().list().join(" ") }

// Returns false if the name is refused.
fn PlainPet.rename(edit self, id: Int, seen: Str, name: Str) -> Bool {
  is_taken = words_of(name) == words_of(@habits[1 - id].name)
  if name == "" or is_taken or seen != @habits[id].name { return false }
  @habits[id].name = name
  true
}

// The first activity is rest, and the second is mischief.
fn PlainPet.percent_chance(self, id: Int, part: Int) -> Int? {
  level = [20, 50, 80].count(limit => @hunger >= limit)
  urges = [(5 - level) * (if @sleeps and part == 3 { 5 } else { 1 }), 2 + level]
  weights = List.filled_by(2, i => {
    habit = @habits[i]
    if habit.allowed[part] { (habit.instinct + habit.points(part).sum()) * urges[i] } else { 0 }
  })

  (F64(weights[id] * 100) / F64(weights.sum()) + 0.5).floor().to_int()
}

fn points_for(name: Str, points: [Int]) -> Int { points[Int(Person.from_name(name) else never)] }

fn praisers(points: [Int]) -> List<Text> {
  Person.all.filter(person => points[Int(person)] > 0).map(person => Text(person.name))
}

fn expect_agreement(line: Line, hour: PlainHour) {
  expect line.activity.name == hour.name
  expect line.hunger == hour.hunger and line.treat_from == hour.treat_from
  expect line.remarks.map(remark => "{remark.name} {remark.act.name}") == hour.remarks
  expect line.encouraged_by.sorted() == praisers(hour.points)
  strengths = line.encouraged_by.map(name => points_for(name, hour.points))
  expect strengths == strengths.sorted().reversed()
}

fn compare(steps: [Step]) {
  home = household([napping, chewing])
  people = [home.ann, home.bo, home.gus]
  var model = PlainPet(look(home.ann, home.id).habit_id), clock = 0
  for step in steps {
    match step {
      :care(person, act) => {
        reply = people[Int(person)].post_call(Server.care.give(home.id, act, model.doing, ""))
        is_accepted = model.receive(person, act)
        expect if is_accepted { reply.status() == 200 } else { 400 <= reply.status() < 500 }
      }
      :pass(gap) => {
        move_clock(1h * gap)
        clock += gap
        lines = whole_diary(home.gus, home.id)
        expect lines.size == max(model.hours.size, clock + 1)
        for line in lines[model.hours.size..] {
          model.begin_hour(if line.activity.kind is :rest { 0 } else { 1 })
        }
      }
      :set_back(gap) => {
        move_clock(-1h * gap)
        clock -= gap
      }
      :tick(id, part, is_allowed) => {
        reply = home.ann.post_call(Server.activities.set_tick(home.id, id, part, is_allowed))
        is_accepted = model.tick(id, Int(part), is_allowed)
        expect if is_accepted { reply.status() == 200 } else { 400 <= reply.status() < 500 }
      }
      :rename(id, seen, wording) => {
        seen_name = Text(seen?.saved else model.habits[id].name)
        reply = home.ann.post_call(Server.activities.rename(home.id, id, seen_name, wording.typed))
        is_accepted = model.rename(id, seen_name, wording.saved)
        expect if is_accepted { reply.status() == 200 } else { 400 <= reply.status() < 500 }
      }
      :sleep(is_on) => {
        home.ann.send(Server.pet_settings.set_sleep(home.id, is_on))
        model.sleeps = is_on
      }
      :move(place) => {
        home.ann.send(Server.pet_settings.set_zone(home.id, place.zone))
        model.place = place
      }
      :restart => {
        kill()
        start([])
      }
    }
  }

  lines = whole_diary(home.bo, home.id)
  expect lines.size == model.hours.size and is_hourly(lines)
  expect Int(look(home.bo, home.id).part) == model.part
  expect look(home.bo, home.id).activity.name == model.habits[model.doing].name
  for i, line in lines { expect_agreement(line, model.hours[i]) }
  for i, bar in home.ann.send(Server.activities.habits(home.id)) {
    expect bar.activity.name == model.habits[i].name
    for part in Part.all {
      (instinct, points) = (model.habits[i].instinct, model.habits[i].points(Int(part)))
      expect bar.instinct == instinct and bar.strength.at(part) == instinct + points.sum()
      expect bar.ticks.at(part) == model.habits[i].allowed[Int(part)]
      expect bar.percent_chance.at(part) == model.percent_chance(i, Int(part))
      expect bar.praise.map(share => share.name).sorted() == praisers(points)
      expect bar.praise.all(share => share.points.at(part) == points_for(share.name, points))
    }
  }
}

test "the server agrees with a plain model" (steps: Steps) with scenarios {
  set_time_limit(5m)
  play(() => compare(steps))
}

// Generated runs are mostly short, so here everyone keeps trying everything.
test "the server agrees with the model through five busy days" with scenarios {
  var steps = List<Step>()
  for round in 0..10 {
    for person in Person.all {
      steps.push(:care(person, if (round + Int(person)) % 4 == 3 { :scolding } else { :praise }))
      for act in Act.all { steps.push(:care(person, act)) }
    }

    steps.push(:tick(round % 2, Part.all[round / 2 % 4], round >= 8))
    steps.push(:rename(round % 2, if round == 8 { :nap } else { none }, Wording.all[round % 6]))
    steps.extend([:sleep(round % 3 == 0), :move(Place.all[round % 3])])
    steps.push(:pass(if round % 2 == 0 { 1 } else { 26 }))
    if round == 4 { steps.extend([:set_back(3), :restart]) }
  }

  play(() => compare(steps))
}
