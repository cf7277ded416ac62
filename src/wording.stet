// What each email about the swap says. notices.stet decides who gets one, and letters.stet sends
// it. Contact details stay out of them all, since an email can't be taken back.
import time { Date }
import ../share/dates
import ../share/words
import ./account
import ./deadlines
import ./debts
import ./letters { Condition, Letter, Paragraph }
import ./rows { Credit, Swap, Visit }
import ./school_clock
import ./state { State }

// ## A swap, as it's proposed, agreed or ended

// `us` is the household that will read it.
pub fn swap_news(db: State, id: Str, swap: Swap, us: Str, today: Date) -> Letter {
  them = swap.other_than(us)
  paragraphs: List<Paragraph?> = [
    swap.hosted_by(them).map(visit => about_a_day(swap, visit, us, today)),
    swap.hosted_by(us).map(visit => about_a_day(swap, visit, us, today)),
    deadline(db, swap),
    day_given_up(db, swap, us),
    reason(db, swap),
    what_counts(db, swap, us, today),
  ]

  Letter {
    subject: "{headline(swap)}: {days_in_short(swap)}",
    opening: "This is about your {words.swap(swap.is_single())} with {db.household(them).name}.",
    paragraphs: paragraphs.filter_map(it => it),
    screen: "swaps",
    only_while: match swap.status {
      :proposed => Condition.proposed(id)
      :agreed => :agreed(id)
      :ended(_) => :called_off(reader: us, visits: swap.visits())
    },
  }
}

fn headline(swap: Swap) -> Text {
  (proposal, agreement) = (words.proposal(swap.is_single()), words.swap(swap.is_single()))
  match swap.status {
    :proposed => "A {agreement} is waiting for your answer"
    :agreed => "Your {agreement} is agreed"
    :ended(:declined) => "Your {proposal} was declined"
    :ended(:lapsed) => "Your {proposal} is no longer possible"
    :ended(:withdrawn) => "A {proposal} was withdrawn"
    :ended(_) => "Your {agreement} is canceled"
  }
}

fn days_in_short(swap: Swap) -> Text {
  first = dates.month_and_day(swap.first_day())
  if swap.is_single() { first } else { "{first} and {dates.month_and_day(swap.last_day())}" }
}

fn about_a_day(swap: Swap, visit: Visit, us: Str, today: Date) -> Paragraph {
  tense: Tense = match swap.status {
    :proposed => :would_host
    :agreed => :will_host
    :ended(_) if visit.day < today and debts.days_shown_as_given(swap).has(visit.day) => :hosted
    :ended(_) => :wont_host
  }

  Paragraph {
    text: who_hosts(visit, us, tense),
    rules_out: if swap.status is :ended(_) { [visit] } else { [] },
  }
}

// Each `verb` follows "You" or "They".
table Tense     | verb: Str {
  would_host    | " would host"
  will_host     | " will host"
  hosted        | " hosted"
  wont_host     | " won't host"
  still_hosting | "'re still hosting"
}

fn who_hosts(visit: Visit, us: Str, tense: Tense) -> Text {
  (host, whose) = if visit.host == us { ("You", "their") } else { ("They", "your") }
  "{host}{tense.verb} {whose} {words.children(visit.children)} on {dates.full(visit.day)}."
}

fn deadline(db: State, swap: Swap) -> Paragraph? {
  if swap.status is not :proposed { return none }
  Paragraph { text: deadlines.notice(swap, db.school) }
}

// A host offers places until the swap is canceled, so any other answer was given with the
// canceling. Which one it was is their own business.
fn day_given_up(db: State, swap: Swap, us: Str) -> Paragraph? {
  :ended(:canceled(by, _)) = swap.status else return none
  visit = try swap.hosted_by(by)
  if db.answer(visit.day, by) is some(:can_host(_)) { return none }
  text = "{if by == us { "You" } else { "They" }} can no longer host on {dates.full(visit.day)}."
  Paragraph { text, rules_out: [visit] }
}

fn reason(db: State, swap: Swap) -> Paragraph? {
  match swap.status {
    :proposed => quoted(db, swap.proposer.household, swap.message)
    :ended(:canceled(by, message)) => quoted(db, by, message)
    :ended(:school_open) => Paragraph {
      text: "School is open {if swap.is_single() { "that day" } else { "on one of those days" }} after all.",
      rules_out: swap.visits().filter(visit => not db.closures.has(visit.day)),
    }
    :ended(:household_removed) => Paragraph {
      text: "One of the two households is no longer in the swap.",
      rules_out: swap.visits(),
    }
    else => none
  }
}

fn quoted(db: State, household_id: Str, message: Str) -> Paragraph? {
  if message.is_blank() { return none }
  Paragraph { text: "{db.household(household_id).name} wrote: {message}" }
}

fn what_counts(db: State, swap: Swap, us: Str, today: Date) -> Paragraph? {
  if not swap.is_canceled() { return none }
  given = words.given(debts.days_shown_as_given(swap))
  Paragraph { text: "{given} {balance_now(db, us, swap.other_than(us), today)}" }
}

fn balance_now(db: State, us: Str, them: Str, today: Date) -> Text {
  "{words.balance(db.household(them).name, debts.balance(db, us, them, today))}."
}

// ## The other emails

// A household that has been removed is told nothing of the others.
pub fn let_off(db: State, credit: Credit) -> Letter {
  Credit { to, from, day, .. } = credit
  opening = if db.household(to).standing is :admitted {
    "{db.household(from).name} has let you off a day. {balance_now(db, to, from, day)}"
  } else {
    "A household has let you off a day that you owed it."
  }

  Letter { subject: "You've been let off a day", opening, screen: "swaps" }
}

// Anyone can apply, so nothing that they typed goes in this.
pub fn applicant_waiting() -> Letter {
  Letter {
    subject: "A household is waiting to be let in",
    opening: "A household would like to join the swap. Check that it belongs to your school.",
    screen: "organize",
  }
}

pub fn let_in() -> Letter {
  Letter {
    subject: "You're in",
    opening: "An organizer has let your household in. Mark your days, and then find a swap.",
    screen: "days",
  }
}

pub fn new_adult(db: State, adult_id: Str, household_id: Str, screen: Str) -> Letter {
  (adult, household) = (account.name_of(db, adult_id), db.household(household_id).name)
  text = "They can now answer for it, and see the contact details of the households that it has agreed swaps with."
  Letter {
    subject: "An adult has joined a household",
    opening: "{adult} has joined a household in your school's childcare swap: {household}.",
    paragraphs: [Paragraph { text }],
    screen,
  }
}

pub fn invitation(db: State, household_id: Str) -> Letter {
  household = db.household(household_id).name
  Letter {
    subject: "You're invited to a household",
    opening: "You're invited to share a household in your school's childcare swap: {household}.",
    paragraphs: [
      Paragraph { text: "To join it, sign in or create an account with this email address." },
    ],
    screen: "household",
  }
}

pub fn new_closures(days: [Date]) -> Letter {
  Letter {
    subject: "School's closed again",
    opening: "School is closed on:",
    paragraphs: [
      Paragraph { text: days.map(dates.full).join("\n") },
      Paragraph {
        text: "Could you host, or do you need cover? There may be more days on the list.",
      },
    ],
    screen: "days",
  }
}

// ## Any email, as it's sent

pub data Email { subject: Text, text: Text }

// Returns what a letter says as things stand now, or none if it's no longer worth sending.
pub fn as_sent(db: State, letter: Letter, now: Moment) -> Email? {
  if letter.only_while is some(condition) and not still_holds(db, condition, now) { return none }
  var subject = copy letter.subject
  var texts: List<Text> = [letter.opening]
  if letter.only_while is some(:called_off(reader, visits)) {
    for visit in visits.filter_map(it => booked_again(db, it)) {
      subject.add(" ({dates.month_and_day(visit.day)} is still on)")
      texts.push(who_hosts(visit, reader, :still_hosting))
    }
  }

  for Paragraph { text, rules_out } in letter.paragraphs {
    if rules_out.all(visit => booked_again(db, visit) is none) { texts.push(text) }
  }

  Email { subject, text: texts.join("\n\n") }
}

fn still_holds(db: State, condition: Condition, now: Moment) -> Bool {
  match condition {
    :proposed(id) => db.swaps.get(id) is some(swap)
      and swap.status is :proposed
      and not deadlines.has_run_out(swap, school_clock.time_at(db.school, now))
    :agreed(id) => db.swaps.get(id)?.status == :agreed
    :called_off(_, visits) => visits.any(visit => booked_again(db, visit) is none)
  }
}

// Returns it as it's booked now, since its household may have a new number of children.
fn booked_again(db: State, visit: Visit) -> Visit? {
  booked = try db.visits.get((visit.day, visit.guest))?.visit
  if booked.host == visit.host { booked } else { none }
}
