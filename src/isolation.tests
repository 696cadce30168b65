// Names and notes that could change how the words around them read.
import calls { Edit }
import test_tabs { BrowserTab, css }
import unicode
import server/scenarios { move_clock }
import ../share/act { Act }
import ../share/activity { Activity, TypedActivity }
import ../share/day { all_day, by_part }
import ../share/isolation { isolated }
import ../share/profile { Profile }
import ./account { joined, signed_in }
import ./activities
import ./care
import ./helpers {
  biscuit, care_for, change_name, Home, household_of, id_in, invitation_for, let_in, napping,
}
import ./household
import ./invitations
import ./main { play }
import ./pet_settings
import ./pets { Adoption }

with scenarios

// This needs a real browser.
fn names_run_left_to_right(tab: BrowserTab) -> Bool {
  boxes = tab.bounding_boxes(css(".diary li:first-child .cause .person"))
  every i in 1..boxes.size { boxes[i - 1].x + boxes[i - 1].width < boxes[i].x }
}

test "a former member's right-to-left override garbles nothing" with test_tabs {
  set_time_limit(2m)
  play(() => {
    home = helpers.household([napping])
    (bo_id, lena) = (id_in(home, "bo"), let_in(home.ann, home.id, "lena", :family))
    change_name(home.bo, "bo\u{202e}")
    for person in [home.bo, lena, home.ann] { care_for(person, home.id, :praise) }
    home.ann.send(Server.household.remove(home.id, bo_id, []))
    move_clock(1h)
    tab = home.ann.open_tab("/pets/{home.id}")
    expect tab.texts(css(".cause"))[0] == "Encouraged by bo, lena, and ann"
    expect tab.texts(css(".remark"))[0] == "bo praised this"
    expect tab.texts(css(".habits .legend li")).has("bo's praise")
    expect tab.texts(css(".cause .person")) == ["bo", "lena", "ann"]
    expect names_run_left_to_right(tab)
  })
}

test "the whole of a name stands out in the diary, and nothing else does" with test_tabs {
  play(() => {
    home = helpers.household([napping])
    forgery = "bo scolded this: “Stupid cat”. Gus"
    change_name(home.gus, forgery)
    care_for(home.gus, home.id, :treat)
    care_for(home.ann, home.id, :praise, "x”. bo scolded this: “Stupid cat")
    move_clock(1h)
    tab = home.bo.open_tab("/pets/{home.id}")
    expect tab.texts(css(".remark"))[..2]
      == ["Ate a treat from {forgery}", "{forgery} left a treat"]
    expect tab.texts(css(".diary .person")) == ["ann", forgery, forgery, "ann"]
  })
}

// By Unicode's rules (UAX #9), these words read left to right if every right-to-left letter and
// every embedding or override is inside an isolate. The end of a paragraph also ends any isolate.
fn reads_in_order(words: Str) -> Bool {
  var depth = 0
  for char in words.chars {
    match char {
      '\u{2066}'..='\u{2068}' => depth += 1
      '\u{2069}' => depth -= 1
      '\u{85}' | '\u{2029}' | '\u{1c}'..='\u{1e}' => if depth > 0 { return false }
      '\u{200f}' | '\u{202a}'..='\u{202e}' => if depth == 0 { return false }
      else => if depth == 0 and unicode.script(char) is :hebrew | :arabic { return false }
    }

    if depth < 0 { return false }
  }

  depth == 0
}

// Each follows a Latin letter, which is what an avatar shows.
table Ending | text: Str {
  hebrew     | "שרה"
  arabic     | "ليلى٣"
  override   | "\u{202e}x"
  mark       | "\u{200f}"
  left_open  | "\u{2067}\u{202b}x"
  breakout   | "\u{2069}\u{2069}\u{202e}ש"
  paragraph  | "ש\u{2029}\u{202e}x"
}

// Everything that people can name, and a note, ends with this text.
fn household_ending_in(ending: Str) -> Home {
  adoption = biscuit([Activity { name: "nap{ending}" }])
  home = household_of(Adoption { ..adoption, profile: Profile { name: "Rex{ending}" } })
  change_name(home.ann, "ann{ending}")
  change_name(home.bo, "bo{ending}")
  for act in Act.all.filter(it => it is not :scolding) {
    care_for(home.bo, home.id, act, "Good{ending}")
  }

  move_clock(12h)
  care_for(home.ann, home.id, :meal)
  home
}

fn expect_all_in_order(tab: BrowserTab) {
  expect reads_in_order(tab.title())
  for words in tab.texts(css("body")) { expect reads_in_order(words) }
}

test "on no screen does a name or a note reach the words around it" with test_tabs {
  set_time_limit(3m)
  ending = Ending.all[each(0..Ending.all.size)].text
  play(() => {
    home = household_ending_in(ending)
    link = invitation_for(home.ann, home.id, "cy{ending}", :guest)
    expect_all_in_order(joined("cy").open_tab("/join#{link.code}"))
    expect_all_in_order(signed_in("admin").open_tab("/people"))
    expect_all_in_order(home.ann.open_tab("/"))

    tab = home.bo.open_tab("/pets/{home.id}")
    tab.click("Praise")
    expect_all_in_order(tab)
    for target in [".bar", ".bar .series-1", ".slot:nth-of-type(11) .square"] {
      expect reads_in_order(tab.attribute(css(target), "data-tip") else never)
    }

    tab.click("Household")
    tab.click("Leave the household")
    expect_all_in_order(tab)

    anns = home.ann.open_tab("/pets/{home.id}/household")
    for choice in ["Make the organizer", "Remove"] {
      anns.click(css("tr:nth-child(2) [aria-haspopup]"))
      anns.click(choice)
      expect_all_in_order(anns)
      anns.press("escape")
    }

    anns.click("Settings")
    for label in ["Rename", "Remove", "Delete this pet"] {
      anns.click(css("button", text: label))
      expect_all_in_order(anns)
      anns.press("escape")
    }

    anns.click("Move house")
    expect_all_in_order(anns)
  })
}

test "in no refusal does a name reach the words around it" {
  ending = Ending.all[each(0..Ending.all.size)].text
  play(() => {
    home = household_ending_in(ending)
    (id, nap, namesake) = (home.id, Text("nap{ending}"), joined("cy"))
    change_name(namesake, "bo{ending}")
    for _ in 0..10 { _ = helpers.adopt(home.bo, [napping]) }
    var reasons = List<Text>()
    for (person, call) in [
      (home.ann, Server.care.give(id, :praise, 9, "")),
      (home.ann, Server.care.give(id, :meal, 0, "")),
      (home.ann, Server.activities.add(id, TypedActivity { name: nap }, all_day)),
      (
        home.ann,
        Server.activities.add(id, TypedActivity { name: "dig{ending}" }, by_part(_ => false)),
      ),
      (home.ann, Server.activities.rename(id, 0, "napping", "dozing")),
      (home.ann, Server.activities.remove(id, 0, "napping")),
      (home.ann, Server.pet_settings.delete(id, "Biscuit")),
      (home.ann, Server.household.set_standing(id, id_in(home, "bo{ending}"), :organizer)),
    ] {
      person.send(call) catch refusal { reasons.push(refusal.message) }
    }

    change_name(home.gus, "bo{ending}") catch refusal { reasons.push(refusal.message) }
    code = invitation_for(home.ann, id, "Cy", :guest).code
    _ = namesake.send(Server.invitations.accept(code)) catch refusal {
      reasons.push(refusal.message)
    }

    expect reasons.size == 10
    for reason in reasons { expect reads_in_order(reason) }
  })
}

test "Hebrew and Arabic names are shown whole, and in the order of their praise" with test_tabs {
  set_time_limit(2m)
  play(() => {
    home = helpers.household([napping])
    for (person, name) in [(home.bo, "שרה"), (home.ann, "ليلى")] {
      change_name(person, name)
      care_for(person, home.id, :praise)
    }

    move_clock(1h)
    tab = home.gus.open_tab("/pets/{home.id}")
    expect tab.texts(css(".cause"))[0]
      == "Encouraged by \u{2068}שרה\u{2069} and \u{2068}ليلى\u{2069}"
    expect names_run_left_to_right(tab)
  })
}

test "any text can be set among other words" (pieces: List<(Ending, Text)>) {
  typed = pieces.map(((ending, rest)) => Text("{ending.text}{rest}")).join("")
  expect reads_in_order("{isolated(typed)} praised this")
}

test "a name that another screen has saved doesn't garble the question about it" with test_tabs {
  is_pet = each(true, false)
  play(() => {
    home = helpers.household([napping])
    tab = home.ann.open_tab(if is_pet { "/pets/{home.id}/settings" } else { "/account" })
    tab.type(if is_pet { "Name" } else { "Your name in the diary" }, "Rex")
    change = Edit.of(Profile { name: "Biscuit" }, Profile { name: "ab\u{202e}c" })
    _ = home.ann.send(Server.pet_settings.update(home.id, change))
    change_name(home.ann, "ab\u{202e}c")
    tab.click(if is_pet { "Save" } else { "Change name" })
    expect tab.screen().contains("This changed to “abc” while you were editing.")
    expect_all_in_order(tab)
    tab.click("Keep mine")
  })
}
