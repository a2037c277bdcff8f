// What analysts and admins do to other people's accounts. Each can change those of a lower rank,
// and admins can also demote or disable each other. Nobody can change their own, so an admin is
// always left.
//
// Nothing here sets a password or an address, since whoever can do that can sign in as anyone, and
// read what's private to them. People choose their own passwords, by a link that's mailed to them.
import fields
import server/backend { After, Staff, Tx }
import server/members
import server/password_reset
import ../share/course { Address, PersonName }
import ../share/occasion { Occasion }
import ./account
import ./account_mail
import ./roles
import ./roles { Role }
import ./state { database, State }

pub data Person {
  key id: Text,
  name: Text,
  email: Text,
  role: Role,
  is_invited: Bool,
  is_disabled: Bool,
  may_change: Bool,
}

pub Person is fields.Fields

export query list(staff: Staff) -> List<Person> {
  database.members().list().items.map(member => Person {
    id: member.id,
    name: account.name_of(database.state().names, member.id),
    email: member.name,
    role: roles.with_rank(member.role),
    is_invited: member.invited,
    is_disabled: member.disabled,
    may_change: member.role < staff.role
      or (member.role == staff.role and staff.role >= Role.admin.rank() and member.id != staff.id),
  })
}

// Adds a member, and mails them a link. Until they've used it, inviting them again sends a new one.
// Checking the mail settings needs a port, which a transaction can't use. So this returns `After`,
// and Invitation's `save` is the transaction.
export mutation invite(
  _: Staff,
  name: PersonName,
  email: Address,
  role: Role,
  _occasion: Occasion = "",
) -> After<Invitation, ()> {
  account_mail.check_can_send()
  After(Invitation { name, email: email.trim(), role })
}

data Invitation { name: PersonName, email: Text, role: Role }

Invitation is backend.Change {
  fn save(self, staff: Staff, edit db: State, edit tx: Tx) {
    if @role is not :instructor { roles.check_at_least(staff.role, :admin) }
    member = password_reset.invite(edit tx, @email, members.as_staff(staff), database)
    members.set_role(edit tx, member.id, @role.rank(), members.as_staff(staff), database)
    db.put_person(member.id, @name, member.name)
  }
}

// Removes someone who hasn't accepted, which ends their link and frees their address.
export mutation withdraw(staff: Staff, edit db: State, edit tx: Tx, id: Text) {
  members.withdraw_invitation(edit tx, id, members.as_staff(staff), database)
  db.remove_person(id)
}

// This and `set_disabled` return the invitations that they withdrew.
export mutation set_role(
  staff: Staff,
  edit db: State,
  edit tx: Tx,
  id: Text,
  role: Role,
  _occasion: Occasion = "",
) -> List<Invitee> {
  roles.check_at_least(staff.role, :admin)
  is_removal = role is not :admin and joined_admin(tx, id) is not none
  members.set_role(edit tx, id, role.rank(), members.as_staff(staff), database)
  if is_removal { withdraw_office_invitations(staff, edit db, edit tx) } else { [] }
}

// For someone who has left. They're signed out and can't sign in, and their rows stay.
export mutation set_disabled(
  staff: Staff,
  edit db: State,
  edit tx: Tx,
  id: Text,
  is_disabled: Bool,
  _occasion: Occasion = "",
) -> List<Invitee> {
  if not is_disabled {
    members.enable(edit tx, id, members.as_staff(staff), database)
    return []
  }

  is_removal = joined_admin(tx, id) is some(admin) and not admin.disabled
  members.disable(edit tx, id, members.as_staff(staff), database)
  if is_removal { withdraw_office_invitations(staff, edit db, edit tx) } else { [] }
}

fn joined_admin(tx: Tx, id: Str) -> members.Member? {
  member = try tx.members.get(id)
  if member.role >= Role.admin.rank() and not member.invited { member } else { none }
}

pub data Invitee { name: Text, email: Text }

// Any of these could be a removed admin's way back in, since they could have sent it again, or
// raised its role, whoever first sent it.
fn withdraw_office_invitations(staff: Staff, edit db: State, edit tx: Tx) -> List<Invitee> {
  var withdrawn = List<Invitee>()
  for member in tx.members.list().items {
    if not member.invited or member.role < Role.analyst.rank() { continue }
    withdrawn.push(Invitee { name: account.name_of(db.names, member.id), email: member.name })
    withdraw(staff, edit db, edit tx, member.id)
  }

  withdrawn
}
