// Proves that a household's contact details make no difference to what an outsider is sent. Nothing
// calls this code. Each function asks a query, changes the details, and asks again.
import time { Date }
import server/backend { Now, Staff, User }
import server/private_rows { Private }
import ./adults
import ./balances
import ./contacts
import ./coverage
import ./days
import ./home
import ./matches
import ./own_swaps
import ./rows { Contact }
import ./school
import ./school_clock
import ./state { State }
import ./account
import ./households
import ./navigation

// This is rule 12, written without access.stet so that a mistake there can't change it.
spec fn may_see(db: State, user_id: Str, household: Str, today: Date) -> Bool {
  own = db.parents.row(user_id)?.household
  own == household or any id: Text {
    db.swaps.row(id) is some(swap)
      and swap.status is :agreed
      and swap.last_day() >= today
      and ((own == swap.proposer.household and household == swap.partner.household)
        or (own == swap.partner.household and household == swap.proposer.household))
  }
}

// Sets or deletes one household's details.
pub data Change { household: Text, details: Private<Contact>? }

type Outcome<T, E> = replied(T) | refused(E)

fn outcome<T, E>(db: State, ask: fn(State) -> T fails E) -> Outcome<T, E> {
  :replied(ask(db) catch refusal { return :refused(refusal) })
}

fn changed(db: State, change: Change) -> State {
  var other = copy db
  match change.details {
    some(row) => other.contacts.put(change.household, row)
    none => other.contacts.remove(change.household)
  }

  other
}

// Whether `ask` gives the same reply, or the same refusal, with the change and without it.
fn is_blind_to<T, E>(db: State, change: Change, ask: fn(State) -> T fails E) -> ProofOnly<Bool> {
  (before, after) = (outcome(db, ask), outcome(changed(db, change), ask))
  proof_only(identical(before, after))
}

// Add a case for each new query that takes the State.
pub type Query =
  | my_name
  | adults
  | balances
  | totals
  | coverage
  | own_days
  | own_household
  | matches(expanded: Date?, hosts_expanded: Date?)
  | bar
  | school

// These don't depend on anyone's details, not even the caller's.
pub fn hidden_from_everyone(
  db: State,
  user: User,
  staff: Staff,
  now: Now,
  change: Change,
  query: Query,
) -> ProofOnly<Bool> fails nothing {
  claim result

  match query {
    :my_name => is_blind_to(db, change, it => account.my_name(user, it))
    :adults => is_blind_to(db, change, it => adults.list(user, it))
    :balances => is_blind_to(db, change, it => balances.list(user, it, now))
    :totals => is_blind_to(db, change, it => balances.totals(staff, it, now))
    :coverage => is_blind_to(db, change, it => coverage.by_day(staff, it, now))
    :own_days => is_blind_to(db, change, it => days.mine(user, it, now))
    :own_household => is_blind_to(db, change, it => households.mine(user, it))
    :matches(expanded, hosts_expanded) =>
      is_blind_to(db, change, it => matches.list(user, it, now, expanded, hosts_expanded))
    :bar => is_blind_to(db, change, it => navigation.bar(user, it, now))
    :school => is_blind_to(db, change, it => school.details(user, it))
  }
}

pub fn own_details_hide_the_others(db: State, user: User, change: Change) -> ProofOnly<Bool>
    fails nothing {
  claim result

  if db.parents.get(user.id)?.household == change.household { return proof_only(true) }
  is_blind_to(db, change, it => contacts.mine(user, it))
}

pub fn swaps_hide_all_but_partners(
  db: State,
  user: User,
  now: Now,
  change: Change,
) -> ProofOnly<Bool> fails nothing {
  claim result

  today = school_clock.today(db.school, now)
  is_blind = is_blind_to(db, change, it => own_swaps.list(user, it, now))
  proof_only(may_see(db, user.id, change.household, today) or is_blind)
}

pub fn home_hides_all_but_partners(
  db: State,
  user: User,
  now: Now,
  change: Change,
) -> ProofOnly<Bool> fails nothing {
  claim result

  today = school_clock.today(db.school, now)

  // The prover takes the lists that it's made from one at a time.
  same_swaps = is_blind_to(db, change, it => own_swaps.list(user, it, now))
  same_days = is_blind_to(db, change, it => days.mine(user, it, now))
  same_balances = is_blind_to(db, change, it => balances.list(user, it, now))
  prove may_see(db, user.id, change.household, today) or same_swaps
  prove same_days and same_balances

  is_blind = is_blind_to(db, change, it => home.show(user, it, now))
  proof_only(may_see(db, user.id, change.household, today) or is_blind)
}
