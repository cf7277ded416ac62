// The adults who share a household. Each has an account of their own, and any of them speaks for
// it.
import calls
import smtp
import server/backend { Now, Tx, User }
import server/http
import server/members { Members }
import ./access
import ./account
import ./allowance
import ./booking
import ./rows { Household, Invitation, Parent }
import ./school_clock
import ./school_clock { SchoolTime }
import ./state { database, State }

pub data Adult { key id: Text, name: Text, is_me: Bool }

// `invited` has the addresses of those who haven't joined yet.
pub data Adults { joined: List<Adult> = [], invited: List<Text> = [] }

pub data Invited { key household_id: Text, household: Text, by: Text }

const max_adults = 4

// Whether none of the household's adults can sign in, or it has none.
pub fn is_shut_out(db: State, accounts: Members, household_id: Str) -> Bool {
  db.adults_of(household_id).all(id => account.is_disabled(accounts, id))
}

// Returns this adult's household, if nobody else there can sign in.
pub fn last_adult_of(db: State, accounts: Members, user_id: Str) -> Text? {
  household_id = try db.household_of(user_id)
  is_last = db.adults_of(household_id).all(id => id == user_id or account.is_disabled(accounts, id))
  if is_last { household_id } else { none }
}

export query list(user: User, db: State) -> Adults {
  home = access.find_home(db, user) else return Adults {}
  joined = db.adults_of(home.id)
    .map(id => Adult { id, name: account.name_of(db, id), is_me: id == user.id })
  Adults { joined, invited: db.invited_to(home.id) }
}

// This doesn't say whether the address has an account.
export mutation invite(user: User, edit db: State, now: Now, email: Text) {
  (home, address) = (access.admitted_home(db, user), email.trim().lower_ascii())
  if smtp.Address.parse_international(address) is none {
    fail calls.invalid("Enter an email address.", field: "email")
  }

  if db.invitations.has((address, home.id)) {
    fail calls.invalid("You've already invited them.", field: "email")
  }

  if db.adults_of(home.id).size + db.invited_to(home.id).size >= max_adults {
    fail calls.invalid("A household can have up to {max_adults} adults.", field: "email")
  }

  allowance.spend(edit db, user.id, :invitation, school_clock.today(db.school, now))
  db.invitations.put((address, home.id), Invitation { by: user.id })
}

export mutation withdraw(user: User, edit db: State, email: Text) {
  db.invitations.remove((email, access.home(db, user).id))
}

pub fn withdraw_all_sent_by(edit db: State, user_id: Str) {
  for (key, invitation) in db.invitations.all().to_list() {
    if invitation.by == user_id { db.invitations.remove(key) }
  }
}

// An account's address was confirmed when it was made, so an invitation needs no secret link.
export query invitations(user: User, request: http.Request) -> List<Invited> {
  address = account.address_of(database.members(), user.id)
  database.read(request, db => {
    own = db.household_of(user.id)
    to_others = db.invitations.all().under(address).to_list().filter(((key, _)) => key.1 != own)
    to_others.map((((_, household_id), invitation)) => Invited {
      household_id,
      household: db.household(household_id).name,
      by: account.name_of(db, invitation.by),
    })
  })
}

export mutation join(edit db: State, edit tx: Tx, household_id: Text) {
  address = account.address_of(tx.members, tx.user_id)
  is_open = db.invitations.get((address, household_id)) is some(invitation)
    and db.household_of(invitation.by) == household_id
    and not account.is_disabled(tx.members, invitation.by)
  if not is_open { fail calls.not_found("That invitation has been withdrawn.") }

  if db.parents.has(tx.user_id) {
    fail calls.invalid("You already have a household. Leave it first.")
  }

  db.parents.put(tx.user_id, Parent { household: household_id })
  db.invitations.remove((address, household_id))
}

// Whether the household would go if the caller left it.
export query is_last(user: User, request: http.Request) -> Bool {
  accounts = database.members()
  database.read(request, db => last_adult_of(db, accounts, user.id) is not none)
}

// An adult can leave, or remove another. When the last who can sign in leaves, so does the
// household.
export mutation remove(user: User, edit db: State, edit tx: Tx, adult_id: Text) {
  home = access.home(db, user)
  if db.household_of(adult_id) != home.id { fail calls.not_found("They aren't in your household.") }

  // Otherwise someone could invite a second address of theirs, and use it to get back in.
  for address in db.invited_to(home.id) { db.invitations.remove((address, home.id)) }
  db.parents.remove(adult_id)
  db.former_homes.put((adult_id, home.id), ())
  if is_shut_out(db, tx.members, home.id) {
    close(edit db, home.id, school_clock.time_at(db.school, tx.now))
  }
}

fn close(edit db: State, id: Str, now: SchoolTime) {
  if db.swaps_of(id).any(((_, swap)) => swap.is_in_force(now.today)) {
    fail calls.invalid(
      "Another household is counting on you. Finish or cancel your swaps and single days first."
    )
  }

  db.households.put(id, Household { ..db.household(id), introduction: "", standing: :removed })
  db.contacts.remove(id)
  booking.close_blocked_proposals(edit db, now)
}
