import test_tabs { css }
import server/scenarios { stored_rows, wait }
import ./helpers { adopt, care_for, household, invitation_for, look, napping, whole_diary }
import ./invitations
import ./main { play }
import ./pets

with scenarios

test "the organizer renames the pet, and moves it to another time zone" with test_tabs {
  play(() => {
    home = household([napping])
    tab = home.ann.open_tab("/pets/{home.id}/settings")
    tab.type("Name", "Crumpet ")
    tab.click("Rabbit")
    tab.click("Save")
    expect tab.texts(css("h1")) == ["Crumpet's settings"]
    tab.type("Time zone", "America/New York")
    tab.click("Move house")
    expect look(home.gus, home.id).profile == Profile { name: "Crumpet", species: :rabbit }
    expect whole_diary(home.gus, home.id)[0].clock.hour == 4
    expect home.ann.send(Server.pet_settings.set_zone(home.id, "Mars/Olympus")) fails e
      and e.message == "That isn't a time zone."
  })
}

test "Home says the pet's part of the day, which a move only changes from the next hour"
    with test_tabs {
  play(() => {
    home = household([napping])
    tab = home.gus.open_tab("/pets/{home.id}")
    expect tab.is_visible("It's morning for Biscuit")
    wait(3h)
    home.ann.send(Server.pet_settings.set_zone(home.id, "Asia/Tokyo"))  // It's 21:00 there.
    wait(1m)
    expect tab.is_visible("It's afternoon for Biscuit")
    wait(1h)
    expect tab.is_visible("It's night for Biscuit")
  })
}

test "a rename from a screen that's out of date doesn't undo a newer one" {
  play(() => {
    home = household([napping])
    seen = look(home.ann, home.id).profile
    _ = home.ann.send(Server.pet_settings.update(home.id, Edit.of(seen, Profile { name: "Rex" })))
    late = Server.pet_settings.update(home.id, Edit.of(seen, Profile { name: "Fido" }))
    expect home.ann.send(late) fails e and e.code == "changed_elsewhere"
  })
}

test "only the organizer renames, moves or deletes the pet" {
  play(() => {
    home = household([napping])
    rename = Edit.of(look(home.ann, home.id).profile, Profile { name: "Rex" })
    for member in [home.bo, home.gus] {
      expect member.send(Server.pet_settings.update(home.id, rename)) fails e
        and e.kind is :forbidden
      expect member.send(Server.pet_settings.set_zone(home.id, "UTC")) fails e
        and e.kind is :forbidden
      expect member.send(Server.pet_settings.delete(home.id, "Biscuit")) fails e
        and e.kind is :forbidden
    }
  })
}

test "deleting a pet removes it for everyone, and leaves other pets alone" with test_tabs {
  play(() => {
    home = household([napping])
    (other, spare) = (adopt(home.ann, [napping]), invitation_for(home.ann, home.id, "Cy", :guest))
    wait(3h)
    for id in [home.id, other] { care_for(home.ann, id, :praise) }
    kept = whole_diary(home.ann, other)

    tab = home.ann.open_tab("/pets/{home.id}/settings")
    tab.click("Delete this pet")
    tab.click("Delete")
    expect tab.address() == "/" and tab.count(css(".pet-card")) == 1
    expect home.bo.send(Server.pets.mine()).is_empty()
    expect home.bo.send(Server.invitations.accept(spare.code)) fails e and e.kind is :not_found
    expect whole_diary(home.ann, other) == kept

    // Only the other pet's rows are left, so the family's notes have gone too.
    tables = ["pets", "household", "invitations", "diary", "deeds"]
    expect tables.map(name => Int(stored_rows(name).size)) == [1, 1, 0, 4, 1]
  })
}
