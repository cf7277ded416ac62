// Works out who should be told of a change, and what to tell them. This runs on every change, so a
// swap can't be canceled without the other household's being emailed, whichever route does it.
import time { Date }
import server/saved_state { Tx }
import server/store
import ../share/dates
import ../share/words
import ./account
import ./deadlines
import ./debts
import ./letters
import ./letters { Condition, Ended, Letter, Paragraph }
import ./roles { Role }
import ./rows { Credit, Swap, Visit }
import ./state { State }

pub fn queue(before: State, after: State, edit tx: Tx) {
  for id in changed_keys(before.swaps, after.swaps) {
    if after.swaps.get(id) is some(swap) { announce_swap(after, edit tx, id, swap) }
  }

  for id in changed_keys(before.let_offs, after.let_offs) {
    if after.let_offs.get(id) is some(credit) { announce_let_off(after, edit tx, credit) }
  }

  for id in changed_keys(before.households, after.households) {
    standing = after.households.get(id)?.standing
    if standing != before.households.get(id)?.standing { announce_standing(after, edit tx, id) }
  }

  for adult_id in changed_keys(before.parents, after.parents) {
    id = after.household_of(adult_id) else continue
    if before.households.get(id)?.standing == :admitted {
      announce_new_adult(after, edit tx, adult_id, id)
    }
  }

  for (address, id) in changed_keys(before.invitations, after.invitations) {
    if after.invitations.has((address, id)) { announce_invitation(after, edit tx, address, id) }
  }

  added = changed_keys(before.closures, after.closures).filter(day => not before.closures.has(day))
  if not added.is_empty() { announce_closures(before, edit tx, added.sorted()) }
}

fn changed_keys<K: store.SavedKey, V: Copy + Owned + Equal + store.Row, By: store.Indexes<K, V>>(
  before: store.Table<K, V, store.InMemory, By>,
  after: store.Table<K, V, store.InMemory, By>,
) -> List<K> {
  var keys = List<K>()
  _ = after.all_changes(before, (key, _, _) => {
    keys.push(key)
    true
  })

  keys
}

// The adult who made the change doesn't need to be told of it.
fn tell_household(db: State, edit tx: Tx, household_id: Str, letter: Letter) {
  for adult_id in db.adults_of(household_id) {
    if adult_id != tx.user_id { letters.send(edit tx, :account(adult_id), letter) }
  }
}

fn announce_swap(db: State, edit tx: Tx, id: Str, swap: Swap) {
  for us in [swap.proposer.household, swap.partner.household] {
    subject = swap_subject(swap, we_proposed: us == swap.proposer.household) else continue
    letter = swap_letter(db, id, swap, us, subject, state.today(db.school, tx.now))
    tell_household(db, edit tx, us, letter)
  }
}

fn swap_letter(db: State, id: Str, swap: Swap, us: Str, subject: Str, today: Date) -> Letter {
  partner = db.household(swap.other_than(us)).name
  opening = "This is about your {words.swap(swap.is_single())} with {partner}."
  paragraphs = swap_paragraphs(db, swap, us, today)
  only_while: Condition = match swap.status {
    :proposed => :proposed(id)
    :agreed => :agreed(id)
    :ended(_) => {
      ended = Ended { reader: us, visits: swap.visits(), paragraphs }
      return Letter { subject, text: opening, screen: "swaps", ended }
    }
  }

  text = "{opening}\n\n{paragraphs.map(it => it.text).join("\n\n")}"
  Letter { subject, text, screen: "swaps", only_while }
}

// Returns none if that side needn't be told.
fn swap_subject(swap: Swap, we_proposed: Bool) -> Text? {
  (proposal, agreement) = (words.proposal(swap.is_single()), words.swap(swap.is_single()))
  news = match (swap.status, we_proposed) {
    (:proposed, false) => "A {agreement} is waiting for your answer"
    (:agreed, _) => "Your {agreement} is agreed"
    (:ended(:declined), true) => "Your {proposal} was declined"
    (:ended(:lapsed), true) => "Your {proposal} is no longer possible"
    (:ended(:withdrawn), false) => "A {proposal} was withdrawn"
    _ if swap.is_canceled() => "Your {agreement} is canceled"
    else => return none
  }

  if swap.is_single() { return "{news}: {dates.month_and_day(swap.first_day())}" }
  "{news}: {dates.month_and_day(swap.first_day())} and {dates.month_and_day(swap.last_day())}"
}

// Contact details stay out of this, since an email can't be taken back.
fn swap_paragraphs(db: State, swap: Swap, us: Str, today: Date) -> List<Paragraph> {
  them = swap.other_than(us)
  paragraphs: List<Paragraph?> = [
    swap.hosted_by(them).map(visit => hosting(swap, visit, "They", "your", today)),
    swap.hosted_by(us).map(visit => hosting(swap, visit, "You", "their", today)),
    if swap.status is :proposed {
      Paragraph { text: deadlines.notice(swap, db.school) }
    } else {
      none
    },
    day_given_up(db, swap, us),
    reason(db, swap),
    if swap.is_canceled() {
      Paragraph {
        text: "{words.given(debts.days_shown_as_given(swap))} {balance_now(db, us, them, today)}",
      }
    } else {
      none
    },
  ]

  paragraphs.filter_map(it => it)
}

fn hosting(swap: Swap, visit: Visit, host: Str, whose: Str, today: Date) -> Paragraph {
  verb = match swap.status {
    :proposed => "would host"
    :agreed => "will host"
    :ended(_) if visit.day < today and debts.days_shown_as_given(swap).has(visit.day) => "hosted"
    :ended(_) => "won't host"
  }

  text = "{host} {verb} {whose} {words.children(visit.children)} on {dates.full(visit.day)}."
  Paragraph { text, rules_out: [visit] }
}

// A host offers places until the swap is canceled, so any other answer was given with the
// canceling. Which one it was is their own business.
fn day_given_up(db: State, swap: Swap, us: Str) -> Paragraph? {
  :ended(:canceled(by, _)) = swap.status else return none
  visit = try swap.hosted_by(by)
  if db.answer(visit.day, by) is some(:can_host(_)) { return none }
  text = "{if by == us { "You" } else { "They" }} can no longer host on {dates.full(visit.day)}."
  Paragraph { text, rules_out: [visit] }
}

fn reason(db: State, swap: Swap) -> Paragraph? {
  match swap.status {
    :proposed => quoted(db, swap.proposer.household, swap.message)
    :ended(:canceled(by, message)) => quoted(db, by, message)
    :ended(:school_open) => Paragraph {
      text: "School is open {if swap.is_single() { "that day" } else { "on one of those days" }} after all.",
      rules_out: swap.visits().filter(visit => not db.closures.has(visit.day)),
    }
    :ended(:household_removed) => Paragraph {
      text: "One of the two households is no longer in the swap.",
      rules_out: swap.visits(),
    }
    else => none
  }
}

fn balance_now(db: State, us: Str, them: Str, today: Date) -> Text {
  "{words.balance(db.household(them).name, debts.balance(db, us, them, today))}."
}

fn quoted(db: State, household_id: Str, message: Str) -> Paragraph? {
  if message.is_blank() { return none }
  Paragraph { text: "{db.household(household_id).name} wrote: {message}" }
}

// A household that has been removed is told nothing of the others.
fn announce_let_off(db: State, edit tx: Tx, credit: Credit) {
  Credit { to, from, day, .. } = credit
  text = if db.household(to).standing is :admitted {
    "{db.household(from).name} has let you off a day. {balance_now(db, to, from, day)}"
  } else {
    "A household has let you off a day that you owed it."
  }

  tell_household(db, edit tx, to, Letter {
    subject: "You've been let off a day",
    text,
    screen: "swaps",
  })
}

fn announce_standing(db: State, edit tx: Tx, id: Str) {
  match db.household(id).standing {
    :waiting => {
      // Anyone can apply, so nothing that they typed goes in this.
      text = "A household would like to join the swap. Check that it belongs to your school."
      letter = Letter { subject: "A household is waiting to be let in", text, screen: "organize" }
      for organizer_id in organizers(tx) { letters.send(edit tx, :account(organizer_id), letter) }
    }
    :admitted => {
      text = "An organizer has let your household in. Mark your days, and then find a swap."
      tell_household(db, edit tx, id, Letter { subject: "You're in", text, screen: "days" })
    }
    :removed => {}
  }
}

// Returns their user ids.
fn organizers(tx: Tx) -> List<Text> {
  tx.members.list().items.filter(it => it.role >= Role.organizer.rank()).map(it => it.id)
}

// No organizer approves a new adult, who can now see where the household's partners live. Each
// person gets one email, however many reasons they have to be told.
fn announce_new_adult(db: State, edit tx: Tx, adult_id: Str, household_id: Str) {
  today = state.today(db.school, tx.now)
  var screens = Map<Text, Text>()
  for id in organizers(tx) { screens[id] = "organize" }
  for (_, swap) in db.swaps_of(household_id) {
    if not swap.is_in_force(today) { continue }
    for id in db.adults_of(swap.other_than(household_id)) { screens[id] = "swaps" }
  }

  text = "{account.name_of(db, adult_id)} has joined a household in your school's childcare swap: {db.household(household_id).name}.\n\nThey can now answer for it, and see the contact details of the households that it has agreed swaps with."
  for id, screen in screens {
    if id == tx.user_id { continue }
    letters.send(edit tx, :account(id), Letter {
      subject: "An adult has joined a household",
      text,
      screen,
    })
  }
}

fn announce_invitation(db: State, edit tx: Tx, address: Str, id: Str) {
  text = "You're invited to share a household in your school's childcare swap: {db.household(id).name}.\n\nTo join it, sign in or create an account with this email address."
  letter = Letter { subject: "You're invited to a household", text, screen: "household" }
  letters.send(edit tx, :address(address), letter)
}

const short_notice_days = 7

// Everyone is told of a closure at short notice. For a later one, a household that already had a
// day to answer isn't told again, or listing a year's closures would send it an email for each.
fn announce_closures(before: State, edit tx: Tx, added: [Date]) {
  listed = added.map(dates.full).join("\n")
  text = "School is closed on:\n\n{listed}\n\nCould you host, or do you need cover? There may be more days on the list."
  letter = Letter { subject: "School's closed again", text, screen: "days" }
  today = state.today(before.school, tx.now)
  is_soon = added.any(day => time.days_between(today, day) <= short_notice_days)
  earlier = before.closures.all().from(today).keys()
  for (id, household) in before.households.all().to_list() {
    is_up_to_date = earlier.all(day => before.marks.has((day, id)))
    if household.standing is :admitted and (is_soon or is_up_to_date) {
      tell_household(before, edit tx, id, letter)
    }
  }
}
