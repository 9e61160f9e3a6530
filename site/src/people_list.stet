// The clerk's list of everyone who can sign in.
import avatar { Avatar }
import icons { Icon }
import locale
import widgets/dialog
import widgets/toasts
import ../../share/bidi { isolated }
import ../../src/people { Person }
import ../../src/town { Department }
import ./person_forms { InviteDialog, ProfileDialog, role_title }

pub view PeopleList(everyone: List<Person>, departments: List<Department>) {
  var is_inviting = false

  <div class="card stack">
    <div class="row">
      <h2>"People"</h2>
      <button class="primary end" on.click={@is_inviting = true}>
        <Icon name={icons.user_plus}/>"Invite someone"
      </button>
    </div>
    <ul class="list people">
      for person in everyone.sorted_by(
        it => (it.is_disabled, -Int(it.profile.role), copy it.profile.name)
      ) {
        <PersonRow person={person} departments={departments}/>
      }
    </ul>
  </div>
  if @is_inviting {
    <InviteDialog departments={departments} on.close={@is_inviting = false}/>
  }
}

view PersonRow(person: Person, departments: List<Department>) {
  live name = person.profile.name
  var is_editing = false

  fn invite_again() {
    await Server.people.invite_again(person.id)
    toasts.show("A new link is on its way to {person.email}.", kind: :success)
  }

  fn disable() {
    detail =
      "They'll be signed out, and won't head any department. Their entries stay in the register."
    if await dialog.confirm(
      "Disable {isolated(@name)}'s account?",
      detail,
      accept: "Disable",
      is_destructive: true,
    ) {
      await Server.people.set_disabled(person.id, true)
    }
  }

  <li tabindex="-1">
    <Avatar name={bidi.without_controls(@name)} class="wide-only"/>
    <div>
      <span>
        {isolated(@name)}
        if person.is_invited { " " <span class="badge">"Invited"</span> }
        if person.is_disabled { " " <span class="badge warning">"Disabled"</span> }
      </span>
      <small class="job">{job(person, departments)}</small>
      <small>{person.email}</small>
    </div>
    if person.is_disabled {
      <button
        class="small"
        aria-label="Enable {@name}"
        on.click={await Server.people.set_disabled(person.id, false)}
      >
        "Enable"
      </button>
    } else {
      <button class="small" aria-label="Edit {@name}" on.click={@is_editing = true}>"Edit"</button>
      if person.is_invited {
        <button
          class="small ghost"
          aria-label="Resend {@name}'s link"
          on.click={await invite_again()}
        >
          "Resend"
        </button>
        <button
          class="small ghost"
          aria-label="Withdraw {@name}'s invitation"
          on.click={await Server.people.withdraw(person.id)}
        >
          "Withdraw"
        </button>
      } else if not person.is_you {
        <button class="small ghost" aria-label="Disable {@name}" on.click={await disable()}>
          "Disable"
        </button>
      }
    }
    if @is_editing {
      <ProfileDialog person={person} departments={departments} on.close={@is_editing = false}/>
    }
  </li>
}

fn job(person: Person, departments: [Department]) -> Text {
  if person.profile.role is not :head { return Text(role_title(person.profile.role)) }
  names =
    departments.filter(it => person.profile.departments.has(it.id)).map(it => isolated(it.name))
  if names.is_empty() {
    "Department head, with no department"
  } else {
    "Head of {locale.list(names)}"
  }
}
