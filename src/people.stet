// What secretaries do to other people's accounts, including each other's. Nobody can change their
// own, so a secretary is always left.
//
// Nothing here sets a password or an address, since whoever can do that can sign in as anyone, and
// read what's private to them. People choose their own passwords, by a link that's mailed to them.
import fields
import server/backend { After, Staff, Tx }
import server/members
import server/password_reset
import ./account
import ./account { UserName }
import ./account_mail
import ./clubs
import ./notices
import ./posts
import ./roles
import ./roles { Role }
import ./state { database, State }

// If the role went to whoever joined first, a stranger could take over a new server. If no
// secretary can sign in, a new ADMIN_EMAIL adds another, who can then disable the old ones.
pub fn add_first_secretary() {
  members.add_admin_from_env_with(
    "ADMIN_EMAIL",
    "ADMIN_PASSWORD",
    database,
    Role.secretary.rank(),
    (draft, secretary) => { draft.state.names.insert(secretary.id, "League secretary") },
  )
}

pub data Person {
  key id: Text,
  name: Text,
  email: Text,
  role: Role,
  club: Text,  // This has their post too, and is empty if they haven't chosen one.
  is_invited: Bool,
  is_disabled: Bool,
  may_change: Bool,
}

pub Person is fields.Fields

export query list(staff: Staff) -> List<Person> {
  database.members().list().items.map(member => Person {
    id: member.id,
    name: account.name_of(database.state(), member.id),
    email: member.name,
    role: roles.with_rank(member.role),
    club: club_of(database.state(), member.id),
    is_invited: member.invited,
    is_disabled: member.disabled,
    may_change: member.id != staff.id,
  })
}

fn club_of(db: State, person_id: Str) -> Text {
  place = db.places.get(person_id) else return ""
  name = clubs.badge(db, place.club_id).name
  "{name} ({place.post.name})"
}

// Adds a member, and mails them a link. Until they've used it, inviting them again sends a new one.
// Checking the mail settings needs a port, which a transaction can't use. So this returns `After`,
// and Invitation's `save` is the transaction.
export mutation invite(_: Staff, name: UserName, email: Text, role: Role) -> After<Invitation, ()> {
  account_mail.check_can_send()
  After(Invitation { name, email, role })
}

data Invitation { name: UserName, email: Text, role: Role }

Invitation is backend.Change {
  fn save(self, staff: Staff, edit db: State, edit tx: Tx) {
    member = password_reset.invite(edit tx, @email, members.as_staff(staff), database)
    members.set_role(edit tx, member.id, @role.rank(), members.as_staff(staff), database)
    earlier_name = account.name_of(db, member.id)
    db.names.put(member.id, @name)

    // Otherwise the notice of their appointment would name nobody.
    if earlier_name != @name and db.is_in_a_club(member.id) {
      notices.post(edit db, tx, "{earlier_name} is now called {@name}.")
    }
  }
}

// Removes someone who hasn't accepted, which ends their link and frees their address.
export mutation withdraw(staff: Staff, edit db: State, edit tx: Tx, id: Text) {
  members.withdraw_invitation(edit tx, id, members.as_staff(staff), database)
  posts.remove_in_public(edit db, edit tx, id)
  db.names.remove(id)
}

export mutation set_role(staff: Staff, edit _db: State, edit tx: Tx, id: Text, role: Role) {
  members.set_role(edit tx, id, role.rank(), members.as_staff(staff), database)
}

// For someone who has left. They're signed out, can't sign in, and are taken out of their club.
export mutation set_disabled(
  staff: Staff,
  edit db: State,
  edit tx: Tx,
  id: Text,
  is_disabled: Bool,
) {
  // No club is left counting on someone who can't sign in.
  claim if succeeds and is_disabled { db.places.row(id) is none }

  if is_disabled {
    members.disable(edit tx, id, members.as_staff(staff), database)
    posts.remove_in_public(edit db, edit tx, id)
  } else {
    members.enable(edit tx, id, members.as_staff(staff), database)
  }
}
