// The dialogs in which the clerk invites someone, or changes their name, role or departments.
import calls { Edit }
import editing { Draft }
import widgets/dialog
import widgets/toasts
import ../../share/bidi { isolated }
import ../../src/people { Person, Profile }
import ../../src/roles { Role }
import ../../src/town { Department }
import ./layout { Field, FormButtons }
import ./unanswered

pub table role_title(role: Role) -> Str {
  :council => "Council member"
  :head    => "Department head"
  :clerk   => "Finance clerk"
}

table role_hint(role: Role) -> Str {
  :council => "They can read everything, and change nothing."
  :head    => "They can add and revise lines in the departments that you tick."
  :clerk   => "They can do all that you can, and can demote or disable you."
}

pub view InviteDialog(departments: List<Department>, on.close) {
  var draft = Draft<Profile>.blank().preset((edit new) => new.role.set(:council))

  fn invite(email: Text, profile: Profile) {
    await unanswered.save("invitation", () => await Server.people.invite(email, profile))
  }

  <dialog.AlertDialog aria-label="Invite someone" on.close={on.close()}>
    <form
      edits={edit @draft}
      key={1}
      on.submit={
        await invite(form)
        toasts.show("They've been sent a link to choose a password.", kind: :success)
        await on.close()
      }
    >
      <h2>"Invite someone"</h2>
      <Field label="Email" name="email" type="email" required autocomplete="off"/>
      <ProfileFields profile={edit @draft} departments={departments}/>
      <FormButtons save="Send the invitation" on.cancel={on.close()}/>
    </form>
  </dialog.AlertDialog>
}

pub view ProfileDialog(person: Person, departments: List<Department>, on.close) {
  var draft = Draft.of(person.profile)
  live tries = unanswered.editing("person {person.id}", person.profile, on.saved: await on.close())

  fn save(profile: Edit<Profile>) {
    await @tries.send(() => await Server.people.change(person.id, profile))
  }

  <dialog.AlertDialog aria-label="Edit {person.profile.name}" on.close={on.close()}>
    <form
      edits={edit @draft}
      key={person.id}
      on.submit={
        if @tries.must_start_afresh() { form.reset() } else { await save(form) }
        await @tries.finish()
      }
    >
      <h2>"Edit {isolated(person.profile.name)}"</h2>
      <ProfileFields profile={edit @draft} departments={departments} is_you={person.is_you}/>
      <FormButtons save="Save" on.cancel={on.close()}/>
    </form>
  </dialog.AlertDialog>
}

view ProfileFields(
  edit profile: Draft<Profile>,
  departments: List<Department>,
  is_you: Bool = false,
) {
  <Field label="Name" value={edit @profile.name} required autocomplete="off"/>
  if not is_you {
    <div>
      <label>
        "Role"
        <select value={edit @profile.role}>
          for role in Role.all { <option value={role.name}>{role_title(role)}</option> }
        </select>
      </label>
      if @profile.role.value() is some(role) { <small class="muted">{role_hint(role)}</small> }
    </div>
  }
  if @profile.role.value() is some(:head) {
    <fieldset>
      <legend>"Departments"</legend>
      if departments.is_empty() {
        <p class="muted">"There are none yet. You can tick them later."</p>
      }
      for department in departments {
        <label>
          <input type="checkbox" value={department.id} checked={edit @profile.departments}/>
          {isolated(department.name)}
        </label>
      }
    </fieldset>
  }
}
