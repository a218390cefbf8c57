// The coordinator's list of accounts. For anyone else the query is refused.
import avatar { Avatar }
import messages { translate }
import widgets/toasts
import ../../src/account { UserName }
import ../../src/people { Person }
import ../../src/roles { Role }
import ./layout { Field, Shell }
import ./words { local }

table Say                       | text: Literal? {
  invited(email: Text)          | `An invitation is on its way to {email}.`
  make_editor(email: Text)      | `Make {email} an editor`
  make_coordinator(email: Text) | `Make {email} a coordinator`
  enable(email: Text)           | `Enable {email}`
  disable(email: Text)          | `Disable {email}`
  withdraw(email: Text)         | `Withdraw the invitation to {email}`
}

Say is translated

view PeopleScreen() at "/people" in Shell {
  live everyone = await Server.people.list()

  <title>{translate("People")}</title>
  <hgroup>
    <h1>{translate("People")}</h1>
    <p>
      {translate("Editors keep their own offices' hours. Coordinators confirm Ramadan's dates.")}
    </p>
  </hgroup>
  <div class="columns">
    <ul class="list wide people">
      for person in @everyone { <PersonRow person={person}/> }
    </ul>
    <InvitationForm/>
  </div>
}

fn role_name(role: Role) -> Text {
  match role {
    :editor => translate("Editor")
    :coordinator => translate("Coordinator")
  }
}

view InvitationForm() {
  fn invite(name: UserName, email: Text, role: Role) {
    await Server.people.invite(name, email, role)
    toasts.show(say(:invited(email)), kind: :success)
  }

  <form
    class="card"
    on.submit={
      await invite(form)
      form.reset()
    }
  >
    <h2>{translate("Invite someone")}</h2>
    <Field label={translate("Their name")} name="name" required autocomplete="off"/>
    <Field label={translate("Their email")} name="email" type="email" required autocomplete="off"/>
    <label>
      {translate("Their role")}
      <select name="role">
        for role in Role.all { <option value={role}>{role_name(role)}</option> }
      </select>
    </label>
    <small class="muted">
      {translate("A coordinator can demote or disable any other, including you.")}
    </small>
    <button class="primary">{translate("Invite")}</button>
  </form>
}

view PersonRow(person: Person) {
  <li tabindex="-1">
    <Avatar name={person.name}/>
    <div>
      <span class="row">
        <b>{person.name}</b>
        <span class="badge" class.primary={person.role is :coordinator}>
          {role_name(person.role)}
        </span>
        if person.is_invited { <span class="badge warning">{translate("Invited")}</span> }
        if person.is_disabled { <span class="badge danger">{translate("Disabled")}</span> }
      </span>
      <small>{person.email}</small>
      <small class="postings">
        for office in person.offices { <a href="/offices/{office.id}">{local(office.name)}</a> }
        if person.offices.is_empty() and person.role is :editor {
          {translate("No office yet. Add them as an editor on an office's page.")}
        }
      </small>
    </div>
    if person.may_change { <PersonButtons person={person}/> }
  </li>
}

view PersonButtons(person: Person) {
  live is_editor = person.role is :editor
  live email = person.email

  <button
    class="ghost small"
    aria-label={say(if @is_editor { :make_coordinator(@email) } else { :make_editor(@email) })}
    on.click={
      await Server.people.set_role(person.id, if @is_editor { :coordinator } else { :editor })
    }
  >
    if @is_editor { {translate("Make coordinator")} } else { {translate("Make editor")} }
  </button>
  if person.is_invited {
    <button
      class="ghost small"
      aria-label={say(:withdraw(@email))}
      on.click={await Server.people.withdraw(person.id)}
    >
      {translate("Withdraw")}
    </button>
  }
  if person.is_disabled or not person.is_invited {
    <button
      class="ghost small"
      aria-label={say(if person.is_disabled { :enable(@email) } else { :disable(@email) })}
      on.click={await Server.people.set_disabled(person.id, not person.is_disabled)}
    >
      if person.is_disabled { {translate("Enable")} } else { {translate("Disable")} }
    </button>
  }
}
