// Who lives in each flat. The landlord invites tenants and moves them out.
//
// Nothing here sets a password or an address, since whoever can do that can sign in as a tenant and
// give their permission. People choose their own passwords, by a link that's mailed to them.
import calls
import server/backend { After, Staff, Tx, User }
import server/members
import server/password_reset
import ../share/flat { Flat }
import ./access
import ./account { UserName }
import ./account_mail
import ./news
import ./notice
import ./roles { landlord_rank }
import ./rules
import ./saved_permission
import ./state { database, State }
import ./tenancy { Tenancy }
import ./visit { Ending }

// If the role went to whoever came first, a stranger could take over a new server.
pub fn add_landlord() {
  members.add_admin_from_env_with(
    "ADMIN_EMAIL",
    "ADMIN_PASSWORD",
    database,
    landlord_rank,
    (draft, landlord) => { draft.state.names.insert(landlord.id, "The landlord") },
  )
}

pub data Tenant { key id: Text, flat: Flat, name: Text, email: Text, is_invited: Bool }

// A tenant gets just the people in their own flat.
export query tenants(user: User) -> List<Tenant> {
  db = database.state()
  viewer = access.viewer(db, user)
  database.members().list().items.filter_map(member => {
    flat = (try db.tenancies.get(member.id)).flat
    if not viewer.may_see(flat) { return none }
    name = db.name_of(member.id)
    Tenant { id: member.id, flat, name, email: member.name, is_invited: member.invited }
  })
}

// Adds a tenant, and mails them a link. Until they've used it, inviting them again sends a new one.
// Checking the mail settings needs a port, which a transaction can't use. So this returns `After`,
// and Invitation's `save` is the transaction.
export mutation invite(_: Staff, flat: Flat, name: UserName, email: Text) -> After<Invitation, ()> {
  account_mail.check_can_send()
  After(Invitation { flat, name, email })
}

data Invitation { flat: Flat, name: UserName, email: Text }

Invitation is backend.Change {
  fn save(self, landlord: Staff, edit db: State, edit tx: Tx) {
    claim if succeeds { news.tell_of_invitation(flat: @flat) called }

    member = password_reset.invite(edit tx, @email, members.as_staff(landlord), database)
    if member.id == tx.user_id { panic("an address that's in use can't be invited") }
    db.names.put(member.id, @name)
    db.tenancies.put(member.id, Tenancy(@flat, db.visits.all().to_map(), tx.now))
    news.tell_of_invitation(db, edit tx, @flat, @name, member.name)
  }
}

// Removes someone who hasn't accepted, which ends their link and frees their address.
export mutation cancel_invitation(landlord: Staff, edit db: State, edit tx: Tx, id: Text) {
  if not db.tenancies.has(id) { fail calls.not_found("That invitation has gone already.") }
  members.withdraw_invitation(edit tx, id, members.as_staff(landlord), database)
  db.tenancies.remove(id)
  db.names.remove(id)
}

// Their account goes, so that they can be invited to another flat. Their name stays in the record.
export mutation move_out(landlord: Staff, edit db: State, edit tx: Tx, id: Text) {
  flat = db.tenancies.get(id)?.flat else fail calls.not_found("They've moved out already.")
  if not db.names.has(id) { panic("every account is added with a name") }
  close_account(landlord, edit tx, id)
  db.tenancies.remove(id)
  saved_permission.clear_for_next_tenant(edit db, edit tx, flat)
  db.end_requests_to(flat)
  notice.reset_for_next_tenant(edit db, flat)

  // No other flat loses a tenant, and this one has no visit left to come.
  prove every other: Text {
    other == id or db.tenancies.row(other) == (old db).tenancies.row(other)
  }

  prove every visit_id: Text {
    if db.visits.row(visit_id) is some(visit) and visit.flats.has(flat) {
      not visit.is_standing(tx.now)
    }
  }

  // Only this flat's visits are put down to the move out.
  prove rules.is_move_out(old db, db, flat)
  prove every visit_id: Text {
    db.visits.row(visit_id) == (old db).visits.row(visit_id)
      or (db.visits.row(visit_id) is some(visit)
        and visit.flats.has(flat)
        and visit.ending == some(Ending { cause: :tenant_left, by: tx.user_id, at: tx.now }))
  }
}

pub fn close_account(landlord: Staff, edit tx: Tx, id: Str) {
  // Only someone who has joined can move out. The rules can't see that once the account has gone.
  claim if succeeds { (old tx).members.get(id)?.invited != true }

  if tx.members.get(id)?.invited == true {
    fail calls.invalid("They haven't joined yet. Cancel their invitation instead.")
  }

  members.remove_account(edit tx, id, members.as_staff(landlord), database)
}
