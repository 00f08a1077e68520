// Where a steward runs the house. For anyone else the query is refused.
import avatar { Avatar }
import icons { Icon }
import widgets/menus
import widgets/toasts
import ../../src/house
import ../../src/people { Person }
import ./house_form { HouseForm }
import ./layout { Field, Shell }

view HouseScreen() at "/house" in Shell {
  live everyone = await Server.people.list()
  live details = await Server.house.details()
  live time_zones = await Server.house.time_zones()

  <title>"The house"</title>
  <header>
    <hgroup>
      <h1>"The house"</h1><p>"Only the people that you let in can read the rule book."</p>
    </hgroup>
  </header>
  <div class="with-aside">
    <div class="stack">
      <section class="card stack">
        <h2>"Who lives here"</h2>
        <ul class="list">
          for person in @everyone { <PersonRow person={person}/> }
        </ul>
      </section>
      <InvitationForm/>
    </div>
    <aside><HouseForm details={@details} time_zones={@time_zones}/></aside>
  </div>
}

view PersonRow(person: Person) {
  <li tabindex="-1">
    <Avatar name={person.name}/>
    <div class="who">{person.name}<small>{person.email}</small></div>
    <span class="row end">
      if person.is_disabled {
        <span class="badge">"Closed"</span>
      } else if person.is_invited {
        <span class="badge">"Invited"</span>
      } else if person.role is :newcomer {
        <button
          class="primary small"
          aria-label="Let in {person.email}"
          on.click={await Server.people.set_role(person.id, :housemate)}
        >
          "Let in"
        </button>
      }
      if person.role is :steward { <span class="badge primary">"Steward"</span> }
      if person.may_change { <PersonMenu person={person}/> }
    </span>
  </li>
}

view PersonMenu(person: Person) {
  <menus.Menu class="ghost icon" aria-label="Change {person.email}">
    view label() { <Icon name={icons.ellipsis}/> }
    if person.role is :housemate {
      <menus.MenuItem on.click={await Server.people.set_role(person.id, :steward)}>
        "Make a steward"
      </menus.MenuItem>
    } else if person.role is :steward {
      <menus.MenuItem on.click={await Server.people.set_role(person.id, :housemate)}>
        "Make a housemate"
      </menus.MenuItem>
    }
    <menus.MenuItem on.click={await Server.people.set_disabled(person.id, not person.is_disabled)}>
      if person.is_disabled { "Reopen their account" } else { "Close their account" }
    </menus.MenuItem>
    if person.is_invited {
      <menus.MenuItem on.click={await Server.people.withdraw(person.id)}>
        "Withdraw the invitation"
      </menus.MenuItem>
    }
  </menus.Menu>
}

view InvitationForm() {
  <form
    class="card"
    on.submit={
      await Server.people.invite(form)
      form.reset()
      toasts.show("The invitation is on its way.", kind: :success)
    }
  >
    <h2>"Invite a housemate"</h2>
    <div class="columns">
      <Field label="Their name" name="name" required autocomplete="off"/>
      <Field label="Their email" name="email" type="email" required autocomplete="off"/>
    </div>
    <footer><button>"Invite"</button></footer>
  </form>
}
