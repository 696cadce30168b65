// Who shares a pet, and what each of them has done for it lately.
import avatar { Avatar }
import icons { Icon }
import router
import extra/data_table
import widgets/dialog
import widgets/menus
import ../../share/isolation { isolated }
import ../../share/refusals { uncounted_link }
import ../../share/standing { Standing }
import ../../src/household { Housemate }
import ../../src/invitations { OpenInvitation }
import ../../src/pets { Overview }
import ./invitations_card { InvitationsCard }
import ./pet_layout { PetLayout }
import ./presses { new_press }

view HouseholdScreen(pet_id: Text) at "/pets/{pet_id}/household" in PetLayout {
  live pet = await Server.pets.overview(pet_id)
  live people = await Server.household.everyone(pet_id)
  live open = await Server.invitations.list(pet_id)
  live may_organize = @pet.standing.may(:organize)

  // If a link is made while the question is open, the server refuses, and she's asked again.
  action remove(person: Housemate) {
    overlap if running

    var links = working_links(@open), lead = Text(removal_detail)
    while await agrees_to_remove(person, lead, links.size) {
      await Server.household.remove(pet_id, person.id, links, _press: new_press()) catch refusal {
        if refusal.code != uncounted_link { fail refusal }
        links = working_links(await Server.invitations.list(pet_id))
        lead = "{refusal.message} {removal_detail}"
        continue
      }

      return
    }
  }

  <title>"{isolated(@pet.profile.name)}'s household"</title>
  <header>
    <hgroup>
      <h1>"{isolated(@pet.profile.name)}'s household"</h1>
      <p>"What everyone has given in the last seven days"</p>
    </hgroup>
    if not @may_organize { <LeaveButton pet={@pet}/> }
  </header>
  <div class="card">
    <PeopleTable
      pet_id={pet_id}
      people={@people}
      may_organize={@may_organize}
      on.remove={remove(value)}
    />
  </div>
  if @may_organize { <InvitationsCard pet_id={pet_id} open={@open}/> }
}

const removal_detail = "What they've done stays in the diary, but they won't be able to read it."

fn working_links(open: [OpenInvitation]) -> List<Text> {
  open.filter(it => not it.has_expired).map(it => it.id)
}

fn agrees_to_remove(person: Housemate, lead: Str, links: Int) -> Bool {
  var detail = Text(lead)
  if links > 0 {
    detail.add(
      " To keep them out, {links.with_noun("invitation", "invitations")} will be withdrawn."
    )
  }

  await dialog.confirm(
    "Remove {isolated(person.name)}?",
    detail: detail,
    accept: "Remove them",
    is_destructive: true,
  )
}

fn columns_for(may_organize: Bool) -> List<data_table.Column> {
  var columns: List<data_table.Column> = [
    data_table.column("name", "Name"),
    data_table.column("standing", "Role"),
    data_table.column("praises", "Praise"),
    data_table.column("scoldings", "Scoldings"),
    data_table.column("meals", "Meals"),
    data_table.column("treats", "Treats"),
  ]
  if may_organize { columns.push(data_table.actions_column("Changes")) }
  columns
}

view PeopleTable(pet_id: Text, people: List<Housemate>, may_organize: Bool, on.remove: Housemate) {
  live columns = columns_for(may_organize)
  live table = data_table.table(people, person => person.id, @columns, default_sort: "standing")

  <data_table.Table table={@table} label="People">
    view cell(person, field) {
      match field {
        "name" => <span class="row">
          <Avatar name={person.name}/>
          <strong>{isolated(person.name)}</strong>
          if person.is_you { <small class="muted">"you"</small> }
        </span>
        "standing" => <span class="badge">{person.standing.label}</span>
        "actions" => if not person.is_you {
          <PersonMenu pet_id={pet_id} person={person} on.remove={on.remove(person)}/>
        }
        else => "{@table.cell_text(person, field)}"
      }
    }
  </data_table.Table>
  if @table.page_count > 1 { <data_table.Footer table={@table}/> }
}

view PersonMenu(pet_id: Text, person: Housemate, on.remove) {
  live other: Standing = if person.standing is :guest { :family } else { :guest }

  fn hand_over() {
    detail = "You'll become one of the family, and any open invitations will be withdrawn."
    if await dialog.confirm(
      "Make {isolated(person.name)} the organizer?",
      detail: detail,
      accept: "Hand over",
    ) {
      await Server.household.set_standing(pet_id, person.id, :organizer, _press: new_press())
    }
  }

  <menus.Menu class="ghost icon" aria-label="Change {isolated(person.name)}">
    view label() { <Icon name={icons.ellipsis}/> }
    <menus.MenuItem
      on.click={await Server.household.set_standing(pet_id, person.id, @other, _press: new_press())}
    >
      if @other is :guest { "Make a guest" } else { "Make one of the family" }
    </menus.MenuItem>
    <menus.MenuItem on.click={await hand_over()}>"Make the organizer"</menus.MenuItem>
    <menus.MenuItem on.click={on.remove()}>"Remove"</menus.MenuItem>
  </menus.Menu>
}

view LeaveButton(pet: Overview) {
  fn leave() {
    question = "Leave {isolated(pet.profile.name)}'s household?"
    detail = "You'll need a new invitation to come back."
    if await dialog.confirm(question, detail: detail, accept: "Leave", is_destructive: true) {
      await Server.household.leave(pet.id, _press: new_press())
      router.push("/")
    }
  }

  <button on.click={await leave()}>"Leave the household"</button>
}
