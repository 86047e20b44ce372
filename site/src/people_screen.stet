// The staff's list of accounts. For anyone else the query is refused, and they get the error page.
import avatar { Avatar }
import widgets/toasts
import ../../src/account
import ../../src/people { Person }
import ../../src/roles { Role }
import ./layout { Field, Shell }

view PeopleScreen() at "/people" in Shell {
  live everyone = await Server.people.list()
  live me = await Server.account.me()

  <title>"People"</title>
  <main class="flow">
    <hgroup>
      <h1>"People"</h1>
      <p>
        "Agents answer for their own ships. Foremen keep every sheet. Managers also give out roles and reopen sheets."
      </p>
    </hgroup>
    <div class="columns two-to-one">
      <section>
        <h2>"Accounts"</h2>
        <ul class="list">
          for person in @everyone { <PersonRow person={person} is_manager={@me.is_manager}/> }
        </ul>
      </section>
      <section>
        <h2>"Invite someone"</h2>
        <InviteForm is_manager={@me.is_manager}/>
      </section>
    </div>
  </main>
}

view InviteForm(is_manager: Bool) {
  <form
    on.submit={
      await Server.people.invite(form)
      form.reset()
      toasts.show("We've emailed them a link to choose a password.", kind: :success)
    }
  >
    <Field label="Their name" name="name" required autocomplete="off"/>
    <Field label="Their email" name="email" type="email" required autocomplete="off"/>
    <label>
      "Their role"
      <select name="role">
        for role in Role.all.filter(it => is_manager or it is :agent) key role {
          <option value={role}>{role.name}</option>
        }
      </select>
    </label>
    if is_manager {
      <p class="muted">"A manager can demote or disable any other manager, including you."</p>
    }
    <button class="primary">"Invite"</button>
  </form>
}

view PersonRow(person: Person, is_manager: Bool) {
  <li tabindex="-1">
    <Avatar name={person.name}/>
    <div>
      {person.name}
      <small>
        "{person.email} · {person.role.name}"
        if person.is_invited { ", invited" }
        if person.is_disabled { ", disabled" }
      </small>
    </div>
    if person.may_change {
      <span class="row">
        for role in Role.all.filter(it => is_manager and it != person.role) key role {
          <button
            class="small"
            aria-label="Make {person.email} {role.name}"
            on.click={await Server.people.set_role(person.id, role)}
          >
            "Make {role.name}"
          </button>
        }
        verb = if person.is_disabled { "Enable" } else { "Disable" }
        <button
          class="small"
          aria-label="{verb} {person.email}"
          on.click={await Server.people.set_disabled(person.id, not person.is_disabled)}
        >
          {verb}
        </button>
        if person.is_invited {
          <button
            class="small"
            aria-label="Delete {person.email}"
            on.click={await Server.people.withdraw(person.id)}
          >
            "Delete"
          </button>
        }
      </span>
    }
  </li>
}
