// What staff and admins do to other people's accounts. Each can change those of a lower rank, and
// admins can also demote or disable each other. Nobody can change their own, so an admin is always
// left.
//
// Nothing here sets a password or an address, since whoever can do that can sign in as anyone, and
// read what's private to them. People choose their own passwords, by a link that's mailed to them.
import server/backend { After, Staff, Tx }
import server/members { Member }
import server/password_reset
import ./account
import ./account { UserName }
import ./account_mail
import ./roles
import ./roles { Role }
import ./state { database, State }

// If the role went to whoever joined first, a stranger could take over a new server. If no admin
// can sign in, a new ADMIN_EMAIL adds another, who can then disable the old ones.
pub fn add_first_admin() {
  members.add_admin_from_env_with(
    "ADMIN_EMAIL",
    "ADMIN_PASSWORD",
    database,
    Role.admin.rank(),
    (draft, admin) => { draft.state.names.insert(admin.id, "Admin") },
  )
}

pub data Person {
  key id: Text,
  name: Text,
  email: Text,
  role: Role,
  is_invited: Bool,
  invited_by: Text?,  // The sender's current name, if their invitation is open and that's known.
  is_disabled: Bool,
  may_change: Bool,
}

export query list(staff: Staff) -> List<Person> {
  db = database.state()
  database.members().list().items.map(member => Person {
    id: member.id,
    name: account.name_of(db, member.id),
    email: member.name,
    role: roles.with_rank(member.role),
    is_invited: member.invited,
    invited_by: db.senders.get(member.id).map(sender_id => account.name_of(db, sender_id)),
    is_disabled: member.disabled,
    may_change: member.role < staff.role
      or (member.role == staff.role and staff.role >= Role.admin.rank() and member.id != staff.id),
  })
}

// Adds a member, and mails them a link. Until they've used it, inviting them again sends a new one.
// Checking the mail settings needs a port, which a transaction can't use. So this returns `After`,
// and Invitation's `save` is the transaction.
export mutation invite(_: Staff, name: UserName, email: Text, role: Role) -> After<Invitation, ()> {
  account_mail.check_can_send()
  After(Invitation { name, email, role })
}

pub data Invitation { name: UserName, email: Text, role: Role }

Invitation is backend.Change {
  fn save(self, staff: Staff, edit db: State, edit tx: Tx) {
    roles.check_at_least(staff.role, @role.lowest_sender())
    member = password_reset.invite(edit tx, @email, members.as_staff(staff), database)
    members.set_role(edit tx, member.id, @role.rank(), members.as_staff(staff), database)
    db.names.put(member.id, @name)
    db.senders.put(member.id, tx.user_id)
  }
}

// Removes someone who hasn't accepted, which ends their link and frees their address.
export mutation withdraw(staff: Staff, edit db: State, edit tx: Tx, id: Text) {
  delete_invitation(staff, edit db, edit tx, id)
}

fn delete_invitation(staff: Staff, edit db: State, edit tx: Tx, id: Str) {
  members.withdraw_invitation(edit tx, id, members.as_staff(staff), database)
  db.names.remove(id)
  db.senders.remove(id)
}

// Any change that takes rights from someone has to end the invitations that they could no longer
// send, or they could get back in by one of those links. This returns what ended, to tell the
// caller.
fn end_invitations(staff: Staff, edit db: State, edit tx: Tx, ids: [Text]) -> List<Invitation> {
  claim if succeeds {
    every id: Text {
      if ids.has(id) { db.senders.row(id) is none } else { is_untouched(old db, db, id) }
    }
  }

  var ended = List<Invitation>()
  for at, id in ids {
    invariant every it: Text {
      if ids[..at].has(it) { db.senders.row(it) is none } else { is_untouched(old db, db, it) }
    }

    invitee = invitee_of(tx, id)
    name = db.names.get(id) else panic("every account is added with a name")
    ended.push(Invitation { name, email: invitee.name, role: roles.with_rank(invitee.role) })
    delete_invitation(staff, edit db, edit tx, id)
  }

  ended
}

// The ids of those whose open invitations this person sent.
fn invited_by(db: State, sender_id: Str) -> List<Text> {
  claim every id: Text { result.has(id) == (db.senders.row(id) == sender_id) }

  db.senders.all().to_list().filter(((_, it)) => it == sender_id).map(((id, _)) => copy id)
}

fn invitee_of(tx: Tx, id: Str) -> Member {
  tx.members.get(id) else panic("an invitation's sender is removed with it")
}

// Whether this person has the same name as before, and the same sender or still none.
spec fn is_untouched(before: State, after: State, id: Text) -> Bool {
  after.senders.row(id) == before.senders.row(id) and after.names.row(id) == before.names.row(id)
}

// Returns the invitations that ended.
export mutation set_role(
  staff: Staff,
  edit db: State,
  edit tx: Tx,
  id: Text,
  role: Role,
) -> List<Invitation> {
  // An admin keeps all of their invitations, a manager those to be a leader, and a leader none. A
  // leader's rank is 0.
  claim if succeeds {
    every other: Text {
      if other != id {
        is_kept = role is :admin
          or (role is :manager and (old tx).members.get(other) is some(it) and it.role <= 0)
        if (old db).senders.row(other) == id and not is_kept {
          db.senders.row(other) is none
        } else {
          is_untouched(old db, db, other)
        }
      }
    }
  }

  // If this gives their own invitation a new sender, that's the caller.
  claim if succeeds {
    db.senders.row(id) is none
      or db.senders.row(id) == (old db).senders.row(id)
      or db.senders.row(id) == tx.user_id
  }

  roles.check_at_least(staff.role, :admin)
  ending =
    invited_by(db, id).filter(it => not roles.may_invite(role.rank(), invitee_of(tx, it).role))
  members.set_role(edit tx, id, role.rank(), members.as_staff(staff), database)
  if tx.members.get(id)?.invited == true { db.senders.put(id, tx.user_id) }
  end_invitations(staff, edit db, edit tx, ending)
}

// For someone who has left. They're signed out and can't sign in, and their rows stay. Returns
// the invitations that ended.
export mutation set_disabled(
  staff: Staff,
  edit db: State,
  edit tx: Tx,
  id: Text,
  is_disabled: Bool,
) -> List<Invitation> {
  claim if succeeds {
    every other: Text {
      if is_disabled and (old db).senders.row(other) == id {
        db.senders.row(other) is none
      } else {
        is_untouched(old db, db, other)
      }
    }
  }

  if is_disabled {
    members.disable(edit tx, id, members.as_staff(staff), database)
    end_invitations(staff, edit db, edit tx, invited_by(db, id))
  } else {
    members.enable(edit tx, id, members.as_staff(staff), database)
    []
  }
}
