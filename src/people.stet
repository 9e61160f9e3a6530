// What the clerk does to other people's accounts. Clerks can demote or disable each other, but not
// themselves, so a clerk is always left.
//
// Nothing here sets a password or an address, since whoever can do that can sign in as anyone, and
// make entries in their name. People choose their own passwords, by a link that's mailed to them.
import calls { Edit }
import server/backend { After, Staff, Tx }
import server/members
import server/password_reset
import ./account
import ./account_mail
import ./new_text
import ./roles { Role }
import ./state { database, DepartmentId, Name, State }
import ./town

// If the role went to whoever joined first, a stranger could take over a new server. If no clerk
// can sign in, a new ADMIN_EMAIL adds another, who can then disable the old ones.
pub fn add_first_clerk() {
  members.add_admin_from_env_with(
    "ADMIN_EMAIL",
    "ADMIN_PASSWORD",
    database,
    Role.clerk.rank(),
    (draft, clerk) => {
      draft.state.names.insert(clerk.id, draft.state.first_free_name(clerk.id, "Finance clerk"))
    },
  )
}

// Only a department head has departments.
pub data Profile { name: Name, role: Role, departments: List<DepartmentId> = [] }

pub data Person {
  key id: Text,
  email: Text,
  profile: Profile,
  is_invited: Bool,
  is_disabled: Bool,
  is_you: Bool,
}

fn profile_of(db: State, member: members.Member) -> Profile {
  Profile {
    name: Name.of(account.name_of(db, member.id)) else panic("every account has a name"),
    role: roles.with_rank(member.role),
    departments: db.heads.get(member.id) else [],
  }
}

export query list(clerk: Staff) -> List<Person> {
  database.members().list().items.map(member => Person {
    id: member.id,
    email: member.name,
    profile: profile_of(database.state(), member),
    is_invited: member.invited,
    is_disabled: member.disabled,
    is_you: member.id == clerk.id,
  })
}

// Adds someone, and mails them a link.
// Checking the mail settings needs a port, which a transaction can't use. So this returns `After`,
// and Invitation's `save` is the transaction.
export mutation invite(_: Staff, email: Text, profile: Profile) -> After<Invitation, ()> {
  account_mail.check_can_send()
  After(Invitation { email, profile })
}

data Invitation { email: Text, profile: Profile }

Invitation is backend.Change {
  fn save(self, clerk: Staff, edit db: State, edit tx: Tx) {
    member = password_reset.invite(edit tx, @email, members.as_staff(clerk), database)

    // For an address that has an invitation, that returns its member. Failing undoes the new link.
    if db.names.has(member.id) {
      fail calls.invalid(
        "They've already been invited. Press Edit or Resend beside their name.",
        field: "email",
      )
    }

    save_profile(clerk, edit db, edit tx, member, @profile)
  }
}

// Mails a new link to someone who hasn't accepted, and leaves their profile as it is.
export mutation invite_again(_: Staff, id: Text) -> After<Reminder, ()> {
  account_mail.check_can_send()
  After(Reminder { id })
}

data Reminder { id: Text }

Reminder is backend.Change {
  fn save(self, clerk: Staff, edit _db: State, edit tx: Tx) {
    member = saved_member(tx, @id)
    if not member.invited { fail calls.invalid("They've already chosen a password.") }
    _ = password_reset.invite(edit tx, member.name, members.as_staff(clerk), database)
  }
}

fn saved_member(tx: Tx, id: Str) -> members.Member {
  tx.members.get(id) else fail calls.not_found("That invitation has been withdrawn.")
}

export mutation change(
  clerk: Staff,
  edit db: State,
  edit tx: Tx,
  id: Text,
  profile: Edit<Profile>,
) -> Profile {
  member = saved_member(tx, id)
  if member.disabled {
    fail calls.invalid("Their account has been disabled, so nothing was saved.")
  }

  save_profile(clerk, edit db, edit tx, member, profile.over(profile_of(db, member)))
  profile_of(db, saved_member(tx, id))
}

fn save_profile(
  clerk: Staff,
  edit db: State,
  edit tx: Tx,
  member: members.Member,
  profile: Profile,
) {
  if profile.role.rank() != member.role {
    if member.id == clerk.id {
      fail calls.forbidden("Only another clerk can change your role.")
    }

    members.set_role(edit tx, member.id, profile.role.rank(), members.as_staff(clerk), database)
  }

  check_name(db, member.id, profile.name)
  db.names.put(member.id, profile.name)
  if profile.role is :head {
    for id in profile.departments { _ = town.saved_department(db, id) }
    db.heads.put(member.id, db.departments.all().keys().filter(id => profile.departments.has(id)))
  } else {
    db.heads.remove(member.id)
  }
}

// Anyone may keep the name that they have, even one that an earlier release shouldn't have given.
fn check_name(db: State, user_id: Str, name: Str) {
  if db.names.get(user_id) == name { return }
  new_text.check_name(name)
  if not db.is_name_free(user_id, name) {
    fail calls.invalid(
      "That name is taken. Add an initial to tell the two people apart.",
      field: "name",
    )
  }
}

// Removes someone who hasn't accepted, which ends their link and frees their address.
export mutation withdraw(clerk: Staff, edit db: State, edit tx: Tx, id: Text) {
  members.withdraw_invitation(edit tx, id, members.as_staff(clerk), database)
  db.names.remove(id)
  db.heads.remove(id)
}

// For someone who has left. They're signed out, can't sign in and lose their departments. Their
// entries stay.
export mutation set_disabled(
  clerk: Staff,
  edit db: State,
  edit tx: Tx,
  id: Text,
  is_disabled: Bool,
) {
  if is_disabled {
    members.disable(edit tx, id, members.as_staff(clerk), database)
    db.heads.remove(id)
  } else {
    members.enable(edit tx, id, members.as_staff(clerk), database)
  }
}
