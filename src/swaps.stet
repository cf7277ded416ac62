// Proposing a swap or asking for a single day, answering, and canceling.
import calls { Seen }
import time { Date }
import server/backend { Now, Tx, User }
import server/members { Members }
import ../share/dates
import ../share/words
import ./access
import ./adults
import ./allowance
import ./booking { Obstacle }
import ./days
import ./deadlines
import ./debts
import ./debts { Outcome }
import ./harms
import ./hosting
import ./hosting { HostingDay, Instead }
import ./rows { Answer, Children, Message, Proposer, Side, Swap }
import ./school_clock
import ./school_clock { SchoolTime }
import ./state { State }

// A swap as one household sees it, or without `we_host` a single day. The numbers of children are
// those that it was shown.
pub data Terms {
  partner_id: Text,
  they_host: Date,
  we_host: Date?,
  our_children: Children,
  their_children: Children,
}

// A household can ask several others at once, but not the whole school.
const max_open_proposals = 30

export mutation propose(
  user: User,
  edit db: State,
  edit tx: Tx,
  terms: Terms,
  message: Message = "",
) -> Text {
  (home, now) = (access.admitted_home(db, user), school_clock.time_at(db.school, tx.now))
  if terms.partner_id == home.id { fail calls.invalid("You can't swap with yourselves.") }
  if terms.they_host == terms.we_host { fail calls.invalid("A swap needs two different days.") }

  swap = Swap {
    proposer: Proposer {
      household: home.id,
      hosts_on: terms.we_host,
      children: terms.our_children,
    },
    partner: Side {
      household: terms.partner_id,
      hosts_on: terms.they_host,
      children: terms.their_children,
    },
    message,
    status: :proposed,
    made_at: tx.now,
  }

  check_possible(db, swap, home.id, now.today)
  check_can_hear(db, tx.members, terms.partner_id)
  check_new(db, swap, now)
  allowance.spend(edit db, user.id, :proposal, now.today)
  id = tx.new_id()
  db.swaps.insert(id, swap)
  id
}

// A swap's terms never change, so its id says exactly what's being accepted.
export mutation accept(user: User, edit db: State, edit tx: Tx, id: Text) {
  (home, now) = (access.admitted_home(db, user), school_clock.time_at(db.school, tx.now))
  swap = access.swap(db, home, id, :answer)
  if swap.status is :agreed { return }
  check_in_time(swap, now)
  if swap.status is :proposed | :ended(:lapsed) { check_possible(db, swap, home.id, now.today) }
  check_open(swap)
  check_can_hear(db, tx.members, swap.proposer.household)
  booking.agree(edit db, id, swap, now)
}

export mutation decline(user: User, edit db: State, now: Now, id: Text) {
  swap = access.swap(db, access.admitted_home(db, user), id, :answer)
  check_in_time(swap, school_clock.time_at(db.school, now))
  check_open(swap)
  booking.end(edit db, id, swap, :declined)
}

export mutation withdraw(user: User, edit db: State, now: Now, id: Text) {
  swap = access.swap(db, access.admitted_home(db, user), id, :withdraw)
  check_in_time(swap, school_clock.time_at(db.school, now))
  check_open(swap)
  booking.end(edit db, id, swap, :withdrawn)
}

// `told` is what they were told it would come to, which can change at midnight. If they can't host,
// `instead` is their new answer for that day, and `asked` is what they were shown of it.
export mutation cancel(
  user: User,
  edit db: State,
  edit tx: Tx,
  id: Text,
  told: Seen<Outcome>,
  message: Message = "",
  instead: Instead? = none,
  // allow(unchecked-edit): this default matches no day, so it never lets an answer through.
  asked: Seen<HostingDay?> = Seen.of(none),
) {
  // If this fails, the store saves none of it.
  claim if succeeds {
    (old db).parents.row(user.id)?.household is some(us)
      and (old db).swaps.row(id) is some(was)
      and db.swaps.row(id)?.status == :ended(:canceled(by: us, message))
      and match instead {
        none => identical(db.marks, old db.marks)
        some(choice) => hosting_day_in(was, us) is some(day)
          and day >= school_clock.today(old db.school, old tx.now)
          and has_answered_only(old db, db, us, day, choice)
          and is_relied_on_by_nobody(db, us, day)
      }
  }

  (home, now) = (access.admitted_home(db, user), school_clock.time_at(db.school, tx.now))
  swap = access.swap(db, home, id, :cancel)
  if swap.status is not :agreed {
    check_open(swap)
    fail calls.invalid(
      "That {words.swap(swap.is_single())} hasn't been agreed, so there's nothing to cancel."
    )
  }

  if swap.last_day() < now.today {
    fail calls.forbidden(
      if swap.is_single() { "That day has passed." } else { "Both days have passed." }
    )
  }

  told.check_unchanged(
    debts.if_canceled(db, swap, home.id, now.today),
    message: "Who would owe what has just changed. Check that, and cancel again if you still want to.",
  )
  given_up = if instead is none {
    none
  } else {
    some(day_to_give_up(db, swap, home.id, asked, now))
  }

  booking.cancel(edit db, id, swap, :canceled(by: home.id, message), tx.user_id, now.today)
  if given_up is some(day) and instead is some(choice) {
    // This is refused if other children are still coming that day, and then nothing is canceled.
    days.put_answer(edit db, day, home.id, choice.answer, now.today)
  }

  prove db.swaps.row(id)?.status == :ended(:canceled(by: home.id, message))
  booking.close_blocked_proposals(edit db, now)
}

spec fn hosting_day_in(swap: Swap, us: Text) -> Date? {
  if swap.partner.household == us { return swap.partner.hosts_on }
  if swap.proposer.household == us { swap.proposer.hosts_on } else { none }
}

spec fn has_answered_only(
  before: State,
  after: State,
  us: Text,
  day: Date,
  choice: Instead,
) -> Bool {
  answer: Answer = if choice is :needs_cover { :needs_cover } else { :other_plans }
  after.marks.row((day, us))?.answer == answer and every key: (Date, Text) {
    key == (day, us) or after.marks.row(key) == before.marks.row(key)
  }
}

// Nobody is left waiting to hear from a host who can't host, and no children are left booked there.
spec fn is_relied_on_by_nobody(db: State, us: Text, day: Date) -> Bool {
  (db.places_taken.row((day, us)) else 0) == 0 and every id: Text {
    if db.swaps.row(id) is some(swap) and swap.status is :proposed {
      hosting_day_in(swap, us) != day
    }
  }
}

// Nothing calls this. It cancels with a new answer and without one, and compares what's owed.
pub fn owes_the_same_either_way(
  user: User,
  db: State,
  edit tx: Tx,
  id: Text,
  told: Seen<Outcome>,
  message: Message,
  instead: Instead,
  asked: Seen<HostingDay?>,
) -> ProofOnly<Bool> fails nothing {
  claim result

  var answered = copy db, plain = copy db

  // allow(lost-edit): this is a dry run.
  cancel(user, edit answered, edit tx, id, told, message, instead, asked) catch _ {
    return proof_only(true)
  }

  // allow(lost-edit): so is this.
  cancel(user, edit plain, edit tx, id, told, message) catch _ { return proof_only(false) }
  proof_only(
    every us: Text, them: Text,
    day: Date {
      harms.days_owed(answered, us, them, day) == harms.days_owed(plain, us, them, day)
    },
  )
}

fn day_to_give_up(
  db: State,
  swap: Swap,
  home_id: Str,
  asked: Seen<HostingDay?>,
  now: SchoolTime,
) -> Date {
  own = hosting.day_in(db, swap, home_id, hosting.waiting_by_day(db, home_id, now), now.today)
    else fail calls.invalid("You have no day left to host in that {words.swap(swap.is_single())}.")
  asked.check_unchanged(
    own,
    message: "Who needs you on {dates.short(own.day)} has just changed. Check that, and cancel again if you still want to.",
  )
  own.day
}

fn check_in_time(swap: Swap, now: SchoolTime) {
  if swap.status is :proposed | :ended(:lapsed) and deadlines.has_run_out(swap, now) {
    fail calls.invalid("That {words.proposal(swap.is_single())} has run out.")
  }
}

fn check_open(swap: Swap) {
  (proposal, agreement) = (words.proposal(swap.is_single()), words.swap(swap.is_single()))
  reason = match swap.status {
    :proposed => return
    :agreed => "That {proposal} has just been accepted. To undo it, cancel the {agreement}."
    :ended(:declined) => "That {proposal} has been declined."
    :ended(:withdrawn) => "That {proposal} has been withdrawn."
    :ended(:lapsed) => "That {proposal} is closed, since plans changed after it was made."
    :ended(_) => "That {agreement} has already been canceled."
  }

  fail calls.invalid(reason)
}

fn check_new(db: State, swap: Swap, now: SchoolTime) {
  (us, cover, in_return) = (swap.proposer, swap.at_partner(), swap.at_proposer())
  open = db.open_proposals(us.household, now)
  if open.any(other => other.at_proposer() == cover and other.at_partner() == in_return) {
    fail calls.invalid("They've already proposed this swap to you, so you only have to accept it.")
  }

  if open.any(other => other.at_partner() == cover and other.at_proposer() == in_return) {
    if swap.is_single() {
      fail calls.invalid("You've already asked them for this day.")
    }

    fail calls.invalid("You've already proposed this swap.")
  }

  if open.count(other => other.proposer.household == us.household) >= max_open_proposals {
    fail calls.invalid("You have {max_open_proposals} proposals waiting. Withdraw one first.")
  }
}

// An older build may have left such a household in the swap.
fn check_can_hear(db: State, accounts: Members, household_id: Str) {
  if adults.is_shut_out(db, accounts, household_id) {
    fail calls.invalid(
      "Nobody in that household can sign in, so they wouldn't know. Please tell an organizer."
    )
  }
}

fn check_possible(db: State, swap: Swap, home_id: Str, today: Date) {
  obstacle = booking.obstacle(db, swap, today) else return
  fail calls.invalid(explain(obstacle, home_id))
}

fn explain(obstacle: Obstacle, home_id: Str) -> Text {
  visit = obstacle.visit
  day = dates.short(visit.day)
  (host, guest) = if visit.host == home_id { ("You", "They") } else { ("They", "You") }
  match obstacle.problem {
    :day_passed => "{day} has already passed."
    :school_open => "School is open on {day}."
    :household_out => "That household isn't in the swap."
    :children_changed => "{guest} have a different number of children now."
    :already_covered => "{guest} already have a host on {day}."
    :no_need => "{guest} don't need cover on {day}."
    :not_hosting => "{host} aren't offering to host on {day}."
    :no_room => "{host} don't have room for {words.children(visit.children)} on {day}."
    // What a household owes others is no business of its host's.
    :owes_too_much if visit.host == home_id =>
      "That request is closed, since plans changed after it was made."
    :owes_too_much => words.limit_of_two
  }
}
