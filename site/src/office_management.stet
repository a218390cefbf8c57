// The coordinator's controls for an office.
import calls
import editing { Draft }
import messages { translate }
import router
import widgets/dialog
import ../../share/profile { Profile }
import ../../src/management { Removal }
import ../../src/people { Person }
import ./layout { Field }
import ./words { local }

table Say                     | text: Literal? {
  remove_editor(name: Text)   | `Remove {name}`
  ask_to_remove(office: Text) | `Remove {office} from the directory?`
}

Say is translated

pub view NewOfficeDialog(on.close) {
  var draft = Draft<Profile>.blank()

  <dialog.Dialog aria-label={translate("Add an office")} on.close={on.close()}>
    <form
      edits={edit @draft}
      key={1}
      on.submit={
        id = await Server.management.add(form)
        form.reset()
        router.push("/offices/{id}")
      }
    >
      <h2>{translate("Add an office")}</h2>
      <ProfileFields profile={edit @draft}/>
      <footer>
        <button class="primary">{translate("Add")}</button>
        <button type="button" on.click={on.close()}>{translate("Cancel")}</button>
      </footer>
    </form>
  </dialog.Dialog>
}

view ProfileDialog(id: Text, profile: Profile, on.close) {
  var draft = Draft.of(profile)

  <dialog.Dialog aria-label={translate("Change name or location")} on.close={on.close()}>
    <form
      edits={edit @draft}
      key={id}
      on.submit={
        await Server.management.update(id, form)
        await on.close()
      }
    >
      <h2>{translate("Change name or location")}</h2>
      <ProfileFields profile={edit @draft}/>
      <footer>
        <button class="primary">{translate("Save")}</button>
        <button type="button" on.click={on.close()}>{translate("Cancel")}</button>
      </footer>
    </form>
  </dialog.Dialog>
}

view ProfileFields(edit profile: Draft<Profile>) {
  <div class="stack" tabindex="-1" form-part={edit @profile.name}>
    <Field label={translate("Name in Arabic")} dir="rtl" value={edit @profile.name.arabic}/>
    <Field label={translate("Name in English")} dir="ltr" value={edit @profile.name.english}/>
  </div>
  <Field label={translate("Location in Arabic")} dir="rtl" value={edit @profile.location.arabic}/>
  <Field label={translate("Location in English")} dir="ltr" value={edit @profile.location.english}/>
}

pub view Management(id: Text, profile: Profile) {
  live everyone = Server.people.list()
  live decision = calls.deciding_on(Removal { id, name: profile.name })
  var is_editing = false

  fn remove() {
    is_sure = await dialog.confirm(
      say(:ask_to_remove(local(profile.name))),
      detail: translate("Its hours will be deleted too. This can't be undone."),
      accept: translate("Remove it"),
      is_destructive: true,
    )

    if not is_sure { return }
    await Server.management.remove(@decision.seen)
    router.push("/offices")
  }

  <div class="columns">
    <section class="editors">
      <h2>{translate("Editors")}</h2>
      if @everyone is some(everyone) { <Editors id={id} everyone={everyone}/> }
    </section>
    <section>
      <h2>{translate("Listing")}</h2>
      <div class="row">
        <button on.click={@is_editing = true}>{translate("Change name or location")}</button>
        <button class="ghost danger" on.click={await remove()}>
          {translate("Remove this office")}
        </button>
      </div>
    </section>
  </div>
  if @is_editing {
    <ProfileDialog id={id} profile={profile} on.close={@is_editing = false}/>
  }
}

view Editors(id: Text, everyone: List<Person>) {
  live editors = everyone.filter(person => person.offices.any(office => office.id == id))
  live others = everyone.filter(person => not person.is_disabled and not @editors.has(person))

  if @editors.is_empty() {
    <p class="muted">
      {translate("Nobody can change this office's hours until it has an editor.")}
    </p>
  }
  <ul class="list">
    for person in @editors {
      <li>
        <div><b>{person.name}</b><small>{person.email}</small></div>
        if person.is_disabled { <span class="badge danger">{translate("Disabled")}</span> }
        <button
          class="ghost small"
          aria-label={say(:remove_editor(person.name))}
          on.click={await Server.management.remove_editor(id, person.id)}
        >
          {translate("Remove")}
        </button>
      </li>
    }
  </ul>
  <form
    class="row"
    on.submit={
      await Server.management.add_editor(id, form)
      form.reset()
    }
  >
    <div>
      <select name="person_id" aria-label={translate("New editor")} required>
        <option value="">{translate("Choose a person")}</option>
        for person in @others {
          <option value={person.id}>"{person.name} ({person.email})"</option>
        }
      </select>
    </div>
    <button>{translate("Add editor")}</button>
    <a class="button ghost" href="/people">{translate("Invite someone")}</a>
  </form>
}
