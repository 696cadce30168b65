import calls { Edit }
import server/scenarios { TestClient }
import ./account { joined }
import ./diary { whole_diary }
import ./helpers { care_for, household, invitation_for, napping }
import ./invitations
import ./main { play }
import ./pets

with scenarios

fn rename(person: TestClient, name: Str) {
  _ = person.send(Server.account.rename(Edit.of(person.send(Server.account.my_name()), name)))
}

// A new account, whose address doesn't depend on its name.
fn newcomer_called(name: Str) -> TestClient {
  newcomer = joined("newcomer")
  rename(newcomer, name)
  newcomer
}

test are_same {
  "ann", " ANN "                        => true
  "Grandpa Bo", "grandpa  bo"           => true
  "Grandpa Bo", "Grandpa\u{a0}Bo\u{a0}" => true
  "Zoë", "ZOË"                          => true
  "Zoë", "Zoe\u{308}"                   => true
  "Strauß", "STRAUSS"                   => true
  "Zoë", "Zoe"                          => false
  "Ann", "Ann."                         => false
  "Jo Ann", "Joann"                     => false
}

const taken_at_biscuits =
  "Someone else in Biscuit's household has that name, or had it when they left."

test "a guest can't take the organizer's name, however they type it" {
  play(() => {
    home = household([napping])
    care_for(home.gus, home.id, :treat, "Nobody feed Biscuit this week")
    for name in ["ann", " ANN "] {
      expect rename(home.gus, name) fails e and e.message == taken_at_biscuits
    }

    expect whole_diary(home.ann, home.id)[0].remarks[0].name == "gus"

    rename(home.gus, "Gus")
    rename(home.bo, "Grandpa Bo")
    expect rename(home.gus, "grandpa  bo") fails e and e.message == taken_at_biscuits
    rename(home.gus, "bo")
    rename(home.bo, "Zoë")
    expect rename(home.gus, "ZOË") fails e and e.message == taken_at_biscuits
  })
}

test "a second Bo can't join, and doesn't use the link up" {
  play(() => {
    home = household([napping])
    (other_bo, link) = (newcomer_called("Bo"), invitation_for(home.ann, home.id, "Bo", :family))
    expect other_bo.send(Server.invitations.accept(link.code)) fails e and e.kind is :invalid
    expect other_bo.send(Server.pets.mine()).is_empty()
    expect home.ann.send(Server.invitations.list(home.id)) == [link]
  })
}
