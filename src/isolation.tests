// Names and notes that could change how the words around them read.
import calls { Edit }
import test_tabs { BrowserTab, css }
import server/scenarios { move_clock, TestClient }
import ./account
import ./helpers { care_for, let_in, napping }
import ./household { id_in }
import ./main { play }

with scenarios

fn rename(person: TestClient, name: Str) {
  _ = person.send(Server.account.rename(Edit.of(person.send(Server.account.my_name()), name)))
}

// This needs a real browser.
fn names_run_left_to_right(tab: BrowserTab) -> Bool {
  boxes = tab.bounding_boxes(css(".diary li:first-child .cause .person"))
  every i in 1..boxes.size { boxes[i - 1].x + boxes[i - 1].width < boxes[i].x }
}

test "a former member's right-to-left override garbles nothing" with test_tabs {
  set_time_limit(2m)
  play(() => {
    home = helpers.household([napping])
    (bo_id, lena) = (id_in(home, "bo"), let_in(home.ann, home.id, "lena", :family))
    rename(home.bo, "bo\u{202e}")
    for person in [home.bo, lena, home.ann] { care_for(person, home.id, :praise) }
    home.ann.send(Server.household.remove(home.id, bo_id, []))
    move_clock(1h)
    tab = home.ann.open_tab("/pets/{home.id}")
    expect tab.texts(css(".cause"))[0] == "Encouraged by bo, lena, and ann"
    expect tab.texts(css(".remark"))[0] == "bo praised this"
    expect tab.texts(css(".habits .legend li")).has("bo's praise")
    expect tab.texts(css(".cause .person")) == ["bo", "lena", "ann"]
    expect names_run_left_to_right(tab)
  })
}

test "the whole of a name stands out in the diary, and nothing else does" with test_tabs {
  play(() => {
    home = helpers.household([napping])
    forgery = "bo scolded this: “Stupid cat”. Gus"
    rename(home.gus, forgery)
    care_for(home.gus, home.id, :treat)
    care_for(home.ann, home.id, :praise, "x”. bo scolded this: “Stupid cat")
    move_clock(1h)
    tab = home.bo.open_tab("/pets/{home.id}")
    expect tab.texts(css(".remark"))[..2]
      == ["Ate a treat from {forgery}", "{forgery} left a treat"]
    expect tab.texts(css(".diary .person")) == ["ann", forgery, forgery, "ann"]
  })
}
