// What directors do to other people's accounts. They can demote or disable each other, but nobody
// can change their own, so a director is always left.
//
// Nothing here sets a password or an address, since whoever can do that can sign in as anyone, and
// read what's private to them. People choose their own passwords, by a link that's mailed to them.
import calls
import fields
import server/backend { After, Staff, Tx, User }
import server/members
import server/password_reset
import ./access
import ./account
import ./account { UserName }
import ./account_mail
import ./invitations
import ./model/rules
import ./roles
import ./roles { Role }
import ./state { database, State }

// If the role went to whoever joined first, a stranger could take over a new server. If no
// director can sign in, a new ADMIN_EMAIL adds another, who can then disable the old ones.
pub fn add_first_director() {
  members.add_admin_from_env_with(
    "ADMIN_EMAIL",
    "ADMIN_PASSWORD",
    database,
    Role.director.rank(),
    (draft, director) => { draft.state.names.insert(director.id, "Director") },
  )
}

pub data Person {
  key id: Text,
  name: Text,
  email: Text,
  role: Role,
  is_invited: Bool,
  is_disabled: Bool,
  may_change: Bool,
}

pub Person is fields.Fields

export query list(staff: Staff) -> List<Person> {
  database.members().list().items.map(member => Person {
    id: member.id,
    name: account.name_of(database.state(), member.id),
    email: member.name,
    role: roles.with_rank(member.role),
    is_invited: member.invited,
    is_disabled: member.disabled,
    may_change: member.id != staff.id,
  })
}

// Adds a member, and mails them a link. Until they've used it, inviting them again sends a new one.
// Checking the mail settings needs a port, which a transaction can't use. So this returns `After`,
// and Invitation's `save` is the transaction.
export mutation invite(_: Staff, name: UserName, email: Text, role: Role) -> After<Invitation, ()> {
  account_mail.check_can_send()
  After(Invitation { name, email, role })
}

data Invitation { name: UserName, email: Text, role: Role }

Invitation is backend.Change {
  fn save(self, staff: Staff, edit db: State, edit tx: Tx) {
    member = password_reset.invite(edit tx, @email, members.as_staff(staff), database)
    members.set_role(edit tx, member.id, @role.rank(), members.as_staff(staff), database)
    db.names.put(member.id, @name)
  }
}

// Removes someone who hasn't accepted, which ends their link and frees their address. Their name
// stays, since a transfer in an artwork's history may mention them.
export mutation withdraw(staff: Staff, edit db: State, edit tx: Tx, id: Text) {
  if db.artworks.count_by(it => it.people, id) > 0 {
    fail calls.invalid("They own shares, or took part in an offer, so their account has to stay.")
  }

  members.withdraw_invitation(edit tx, id, members.as_staff(staff), database)
}

export mutation set_role(staff: Staff, edit _db: State, edit tx: Tx, id: Text, role: Role) {
  members.set_role(edit tx, id, role.rank(), members.as_staff(staff), database)
}

export mutation set_disabled(
  staff: Staff,
  edit db: State,
  edit tx: Tx,
  id: Text,
  is_disabled: Bool,
) {
  if is_disabled {
    disable(staff, db, edit tx, id)
  } else {
    was_disabled = tx.members.get(id)?.disabled == true
    members.enable(edit tx, id, members.as_staff(staff), database)
    if was_disabled { invitations.renew(edit tx, [id]) }
  }
}

// For someone who has left. They're signed out and can't sign in, and their rows stay.
pub fn disable(staff: Staff, db: State, edit tx: Tx, id: Str) {
  // No owner is locked out of a vote or a buyout.
  claim if succeeds and staff.role >= Role.director.rank() {
    every artwork_id: Text {
      db.saved_artwork(artwork_id) is not some(saved) or not rules.has_say(saved, id, (old tx).now)
    }
  }

  titles = access.artworks_held_by(db, User.of_staff(staff), id)
    .filter(artwork => artwork.offer?.stage(tx.now) is some(:voting | :buyout))
    .map(artwork => Text(artwork.label.title))
  if not titles.is_empty() {
    offers = titles.join(" and the offer for ")
    fail calls.invalid(
      "They can't be disabled until the owners have decided on the offer for {offers}."
    )
  }

  members.disable(edit tx, id, members.as_staff(staff), database)
}
