// What supervisors and admins do to other people's accounts. Each can change those of a lower rank,
// and admins can also demote or disable each other. Nobody can change their own, so an admin is
// always left.
//
// Nothing here sets a password or an address, since whoever can do that can sign in as anyone, and
// read what's private to them. People choose their own passwords, by a link that's mailed to them.
import fields
import server/backend { After, Now, Staff, Tx }
import server/members
import server/password_reset
import ../share/consent { Consent, Question, Warning }
import ./access
import ./account_mail
import ./records
import ./reopening
import ./roles
import ./roles { Role }
import ./state { CrewMember, database, State, UserName }

// If the role went to whoever joined first, a stranger could take over a new server. If no admin
// can sign in, a new ADMIN_EMAIL adds another, who can then disable the old ones.
pub fn add_first_admin() {
  members.add_admin_from_env_with(
    "ADMIN_EMAIL",
    "ADMIN_PASSWORD",
    database,
    Role.admin.rank(),
    (draft, admin) => {
      draft.state.crew.insert(admin.id, CrewMember { name: "Admin" })
    },
  )
}

pub data Person {
  key id: Text,
  name: Text,
  email: Text,
  role: Role,
  is_invited: Bool,
  is_disabled: Bool,
  may_change: Bool,
}

pub Person is fields.Fields

export query list(staff: Staff) -> List<Person> {
  database.members().list().items.map(member => Person {
    id: member.id,
    name: database.state().name_of(member.id),
    email: member.name,
    role: roles.with_rank(member.role),
    is_invited: member.invited,
    is_disabled: member.disabled,
    may_change: member.role < staff.role
      or (member.role == staff.role and staff.role >= Role.admin.rank() and member.id != staff.id),
  })
}

// Adds a member, and mails them a link. Until they've used it, inviting them again sends a new one.
// Checking the mail settings needs a port, which a transaction can't use. So this returns `After`,
// and Invitation's `save` is the transaction.
export mutation invite(
  _: Staff,
  name: UserName,
  email: Text,
  role: Role,
  consent: Consent? = none,
) -> After<Invitation, ()> {
  account_mail.check_can_send()
  After(Invitation { name, email, role, consent })
}

data Invitation { name: UserName, email: Text, role: Role, consent: Consent? }

Invitation is backend.Change {
  fn save(self, staff: Staff, edit db: State, edit tx: Tx) {
    // Nobody's name changes, unless the supervisor has agreed to that person's getting that name.
    claim every id: Text {
      if succeeds and (old db).crew.row(id) is some(was) {
        db.crew.row(id) is some(kept)
          and (kept.name == was.name or @consent == consent_to_rename(id, was.name, kept.name))
      }
    }

    if @role is not :operator { roles.check_at_least(staff.role, :admin) }
    member = password_reset.invite(edit tx, @email, members.as_staff(staff), database)
    members.set_role(edit tx, member.id, @role.rank(), members.as_staff(staff), database)
    if db.crew.get(member.id) is some(was) and was.name != @name {
      warning = Warning {
        message: rename_warning(member.name, was.name, @name),
        consent: consent_to_rename(member.id, was.name, @name),
      }

      if @consent != warning.consent { fail warning.refusal() }
    }

    db.crew.put(member.id, CrewMember { name: @name })
  }
}

// Nothing can tell a corrected spelling from another person.
fn rename_warning(email: Str, old_name: Str, new_name: Str) -> Text {
  "{old_name} is still invited at {email}. Going on renames {old_name} to {new_name}, and keeps "
    + "their records. If {new_name} is someone else, withdraw that invitation first."
}

fn consent_to_rename(id: Str, old_name: Str, new_name: Str) -> Consent {
  Question.rename.about("{id}\n{old_name}\n{new_name}")
}

// Removes someone who hasn't accepted, which ends their link and frees their address.
export mutation withdraw(
  staff: Staff,
  edit db: State,
  edit tx: Tx,
  now: Now,
  id: Text,
  consent: Consent? = none,
) {
  // Nobody's records are left behind unless the supervisor has agreed to the warning about them.
  claim if succeeds and records.has_any(old db, id) {
    records.warning(old db, access.as_user(staff), id, (old db).today(now)) is some(told)
      and consent is some(given)
      and given.code.starts_with(consent_to_withdraw(id, told).code)
  }

  members.withdraw_invitation(edit tx, id, members.as_staff(staff), database)
  about_records = records.warning(db, access.as_user(staff), id, db.today(now))
    .map(told => Warning { message: told, consent: consent_to_withdraw(id, told) })
  set_has_left(edit db, id, true)
  reopening.settle(edit db, staff, now, consent, about_records: about_records)
}

fn consent_to_withdraw(id: Str, told: Str) -> Consent { Question.withdraw.about("{id}\n{told}") }

export mutation set_role(staff: Staff, edit _db: State, edit tx: Tx, id: Text, role: Role) {
  roles.check_at_least(staff.role, :admin)
  members.set_role(edit tx, id, role.rank(), members.as_staff(staff), database)
}

// For someone who has left. They're signed out and can't sign in, and their rows stay.
export mutation set_disabled(
  staff: Staff,
  edit db: State,
  edit tx: Tx,
  now: Now,
  id: Text,
  is_disabled: Bool,
  consent: Consent? = none,
) {
  if is_disabled {
    members.disable(edit tx, id, members.as_staff(staff), database)
  } else {
    members.enable(edit tx, id, members.as_staff(staff), database)
  }

  set_has_left(edit db, id, is_disabled)
  reopening.settle(edit db, staff, now, consent)
}

fn set_has_left(edit db: State, id: Str, has_left: Bool) {
  _ = db.crew.update(id, member => { member.has_left = has_left })
}
