// The director's list of accounts. Anyone else is refused its query, and gets the error page.
import avatar { Avatar }
import icons { Icon }
import widgets/menus
import ../../src/people { Person }
import ../../src/roles { Role }
import ./layout { Field, Shell }

view PeopleScreen() at "/people" in Shell {
  live everyone = await Server.people.list()

  <title>"People"</title>
  <main class="flow narrow">
    <hgroup>
      <h1>"People"</h1>
      <p>"Anyone who creates an account waits here until you let them in."</p>
    </hgroup>
    <ul class="list">
      for person in @everyone { <PersonRow person={person}/> }
    </ul>
    <h2>"Invite someone by email"</h2>
    <InviteForm/>
  </main>
}

view PersonRow(person: Person) {
  <li tabindex="-1">
    <Avatar name={person.name}/>
    <div>
      <strong>{person.name}</strong>
      " · {person.role.name}"
      if person.is_invited { ", invited" }
      if person.is_disabled { ", disabled" }
      <small>{person.email}</small>
    </div>
    if person.role is :waiting and not person.is_disabled {
      <button
        class="primary"
        aria-label="Let in {person.email}"
        on.click={await Server.people.set_role(person.id, :crew)}
      >
        "Let in"
      </button>
    }
    if person.may_change { <PersonMenu person={person}/> }
  </li>
}

view PersonMenu(person: Person) {
  <menus.Menu class="ghost icon" aria-label="Change {person.email}">
    view label() { <Icon name={icons.ellipsis}/> }
    <PersonMenuItems person={person} key={person.id}/>
  </menus.Menu>
}

// These appear as the menu opens, and don't follow the list after that. Otherwise another
// director's change could turn an item into its opposite just as it's pressed.
view PersonMenuItems(person: Person) {
  var opened = person
  live other_role = if @opened.role is :crew { Role.director } else { Role.crew }

  <menus.MenuItem on.click={await Server.people.set_role(@opened.id, @other_role)}>
    "Make {@other_role.name}"
  </menus.MenuItem>
  <menus.MenuItem on.click={await Server.people.set_disabled(@opened.id, not @opened.is_disabled)}>
    if @opened.is_disabled { "Enable" } else { "Disable" }
  </menus.MenuItem>
  if @opened.is_invited {
    <menus.MenuItem on.click={await Server.people.withdraw(@opened.id)}>
      "Withdraw the invitation"
    </menus.MenuItem>
  }
}

view InviteForm() {
  <form
    class="card"
    on.submit={
      await Server.people.invite(form)
      form.reset()
    }
  >
    <Field label="Their name" name="name" required autocomplete="off"/>
    <Field label="Their email" name="email" type="email" required autocomplete="off"/>
    <label>
      "Their role"
      <select name="role">
        for role in [Role.crew, Role.director] key role {
          <option value={role}>{role.name}</option>
        }
      </select>
    </label>
    <p class="muted">"A director can demote or disable any other director, including you."</p>
    <button>"Invite"</button>
  </form>
}
