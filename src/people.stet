// What hosts and admins do to other people's accounts. Each can change those of a lower rank, and
// admins can also demote or disable each other. Nobody can change their own, so an admin is always
// left.
//
// Nothing here sets a password or an address, since whoever can do that can sign in as anyone, and
// read what's private to them. People choose their own passwords, by a link that's mailed to them.
import calls
import server/backend { After, Staff, Tx }
import server/members
import server/password_reset
import ./account
import ./account { UserName }
import ./account_mail
import ./names
import ./roles
import ./roles { Role }
import ./state { database, max_invitations, Pending, State }

// If the role went to whoever joined first, a stranger could take over a new server. If no admin
// can sign in, a new ADMIN_EMAIL adds another, who can then disable the old ones.
pub fn add_first_admin() {
  members.add_admin_from_env_with(
    "ADMIN_EMAIL",
    "ADMIN_PASSWORD",
    database,
    Role.admin.rank(),
    (draft, admin) => {
      draft.state.names.insert(admin.id, names.free_for_admin(draft.state))
    },
  )
}

pub data Person {
  key id: Text,
  name: Text,
  email: Text,
  role: Role,
  is_invited: Bool,
  is_disabled: Bool,
  invitations_out: Int,
  may_change: Bool,
}

export query list(staff: Staff) -> List<Person> {
  database.members().list().items.map(member => Person {
    id: member.id,
    name: account.name_of(database.state(), member.id),
    email: member.name,
    role: roles.with_rank(member.role),
    is_invited: member.invited,
    is_disabled: member.disabled,
    invitations_out: database.state().invitations.count_by(it => it.sender, member.id),
    may_change: member.role < staff.role
      or (member.role == staff.role and staff.role >= Role.admin.rank() and member.id != staff.id),
  })
}

// Adds a member, and mails them a link. Until they've used it, inviting them again sends a new one.
// Checking the mail settings needs a port, which a transaction can't use. So this returns `After`,
// and Invitation's `save` is the transaction.
export mutation invite(_: Staff, name: UserName, email: Text, role: Role) -> After<Invitation, ()> {
  account_mail.check_can_send()
  After(Invitation { name, email, role })
}

data Invitation { name: UserName, email: Text, role: Role }

Invitation is backend.Change {
  fn save(self, staff: Staff, edit db: State, edit tx: Tx) {
    if @role is not :player { roles.check_at_least(staff.role, :admin) }
    member = password_reset.invite(edit tx, @email, members.as_staff(staff), database)
    is_own = db.invitations.get(member.id)?.sender_id == staff.id
    if not is_own and db.invitations.count_by(it => it.sender, staff.id) >= max_invitations {
      fail calls.invalid(
        "You can't have over {max_invitations.with_commas()} invitations out. Delete one, or wait until one is accepted."
      )
    }

    members.set_role(edit tx, member.id, @role.rank(), members.as_staff(staff), database)
    names.give(edit db, member.id, @name)
    db.invitations.put(member.id, Pending { sender_id: staff.id })
  }
}

// Removes someone who hasn't accepted, which ends their link and frees their address.
export mutation withdraw(staff: Staff, edit db: State, edit tx: Tx, id: Text) {
  members.withdraw_invitation(edit tx, id, members.as_staff(staff), database)
  db.names.remove(id)
  db.invitations.remove(id)
}

// Otherwise someone who is removed could come back, by inviting another address of theirs first.
fn withdraw_all_from(staff: Staff, edit db: State, edit tx: Tx, sender_id: Str) {
  claim if succeeds { ends_just_theirs(old db, db, sender_id) }

  theirs = db.invitations.all_with_key(it => it.sender, sender_id).keys()
  prove every id: Text {
    theirs.has(id) == (db.invitations.row(id)?.sender_id == sender_id)
  }

  for done, id in theirs {
    invariant every other: Text {
      if theirs[..done].has(other) {
        has_ended(db, other)
      } else {
        is_left_alone(old db, db, other)
      }
    }

    withdraw(staff, edit db, edit tx, id)
  }
}

export mutation set_role(staff: Staff, edit db: State, edit tx: Tx, id: Text, role: Role) {
  claim if succeeds and (old tx).members.get(id) is some(member) {
    if role.rank() < member.role { ends_just_theirs(old db, db, id) } else { identical(db, old db) }
  }

  roles.check_at_least(staff.role, :admin)
  is_demotion = tx.members.get(id) is some(member) and role.rank() < member.role
  members.set_role(edit tx, id, role.rank(), members.as_staff(staff), database)
  if is_demotion { withdraw_all_from(staff, edit db, edit tx, id) }
}

// For someone who has left. They're signed out and can't sign in, and their rows stay, apart
// from the invitations that they have out.
export mutation set_disabled(
  staff: Staff,
  edit db: State,
  edit tx: Tx,
  id: Text,
  is_disabled: Bool,
) {
  claim if succeeds {
    if is_disabled { ends_just_theirs(old db, db, id) } else { identical(db, old db) }
  }

  if is_disabled {
    members.disable(edit tx, id, members.as_staff(staff), database)
    withdraw_all_from(staff, edit db, edit tx, id)
  } else {
    members.enable(edit tx, id, members.as_staff(staff), database)
  }
}

// ## Only for proofs

// Whether this sender's invitations have gone, with the names that they held, and no others have.
spec fn ends_just_theirs(before: State, after: State, sender_id: Str) -> Bool {
  every id: Text {
    if before.invitations.row(id)?.sender_id == sender_id {
      has_ended(after, id)
    } else {
      is_left_alone(before, after, id)
    }
  }
}

spec fn has_ended(db: State, id: Str) -> Bool {
  db.invitations.row(id) is none and db.names.row(id) is none
}

spec fn is_left_alone(before: State, after: State, id: Str) -> Bool {
  after.invitations.row(id) == before.invitations.row(id)
    and after.names.row(id) == before.names.row(id)
}
