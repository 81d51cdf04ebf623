// The admin's list of accounts. For anyone else the query is refused, and they get the error page.
import avatar { Avatar }
import icons { Icon }
import widgets/menus
import widgets/toasts
import ../../src/people { Person }
import ../../src/roles { Role }
import ./layout { DeskLayout }
import ./parts { Field }
import ./wording { role_name, role_summary }

view PeopleScreen() at "/people" in DeskLayout {
  live everyone = await Server.people.list()

  <title>"People"</title>
  <header>
    <hgroup>
      <h1>"People"</h1><p>"Everyone here can see the whole desk, including its costs."</p>
    </hgroup>
  </header>
  <div class="columns">
    <section class="wide">
      <h2>"On the desk"</h2>
      <ul class="list people">
        for person in @everyone { <PersonRow person={person}/> }
      </ul>
    </section>
    <section><h2>"Invite someone"</h2><InviteForm/></section>
  </div>
}

view InviteForm() {
  <form
    on.submit={
      await Server.people.invite(form)
      form.reset()
      toasts.show("The invitation is on its way.", kind: :success)
    }
  >
    <Field label="Their name" name="name" required autocomplete="off"/>
    <Field label="Their email" name="email" type="email" required autocomplete="off"/>
    <label>
      "Their role"
      <select name="role">
        for role in Role.all key role {
          <option value={role}>{role_name(role)}</option>
        }
      </select>
    </label>
    <ul class="roles muted">
      for role in Role.all key role {
        <li><strong>{role_name(role)}</strong>": {role_summary(role)}"</li>
      }
    </ul>
    <p class="muted">"An admin can demote or disable any other admin, including you."</p>
    <button class="primary">"Invite"</button>
  </form>
}

view PersonRow(person: Person) {
  <li tabindex="-1">
    <Avatar name={person.name}/>
    <div>{person.name}<small>{person.email}</small></div>
    if person.is_invited { <span class="badge">"Invited"</span> }
    if person.is_disabled { <span class="badge danger">"Disabled"</span> }
    if person.may_change {
      <RoleMenu person={person}/>
      verb = if person.is_disabled { "Enable" } else { "Disable" }
      <button
        class="ghost"
        aria-label="{verb} {person.email}"
        on.click={await Server.people.set_disabled(person.id, not person.is_disabled)}
      >
        {verb}
      </button>
      if person.is_invited {
        <button
          class="ghost"
          aria-label="Delete {person.email}"
          on.click={await Server.people.withdraw(person.id)}
        >
          "Delete"
        </button>
      }
    } else {
      <span class="muted">"{role_name(person.role)} (you)"</span>
    }
  </li>
}

view RoleMenu(person: Person) {
  <menus.Menu aria-label="Change the role of {person.email}">
    view label() {
      {role_name(person.role)} <Icon name={icons.chevron_down}/>
    }
    for role in Role.all key role {
      <menus.RadioItem
        checked={role == person.role}
        on.click={Server.people.set_role(person.id, role)}
      >
        {role_name(role)}
      </menus.RadioItem>
    }
  </menus.Menu>
}
