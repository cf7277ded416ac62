// The queue of emails. Each is saved with the change that it's about, and is sent afterward.
import codec
import error
import json { Json }
import sha256
import smtp
import server/jobs
import server/mail
import server/saved_state { Tx }
import ../share/dates
import ../share/words
import ./deadlines
import ./mail_settings { Mailer }
import ./rows { Visit }
import ./state { database, State }

// `screen` is the first part of the address that the email links to. Letters can be held up, and
// are retried in any order, so one that has `only_while` is dropped once that's no longer so.
pub data Letter {
  subject: Text,
  text: Text,
  screen: Text,
  only_while: Condition? = none,
  ended: Ended? = none,
}

// Each has a swap's id.
pub type Condition = proposed(Text) | agreed(Text)

// What follows the `text` of a letter about something that has closed or been canceled. Any of its
// `visits` may have been booked again by the time that it's sent. `reader` is a household's id.
pub data Ended { reader: Text, visits: List<Visit>, paragraphs: List<Paragraph> }

// This is left out if any of the visits that it `rules_out` is booked.
pub data Paragraph { text: Text, rules_out: List<Visit> = [] }

pub type Recipient = account(Text) | address(Text)

data Envelope { to: Recipient, letter: Letter }

pub Letter is Json { is_saved = true }
pub Condition is Json { is_saved = true }
pub Ended is Json { is_saved = true }
pub Paragraph is Json { is_saved = true }
pub Recipient is Json { is_saved = true }
Envelope is Json { is_saved = true }

data Outbox {}

Outbox is jobs.Queue {
  name = "letters"
  Value = Envelope
}

pub fn send(edit tx: Tx, to: Recipient, letter: Letter) {
  Outbox {}.add(edit tx, copy tx.user_id, Envelope { to, letter })
}

// Sends them until the server stops. `account_mail.send_links` logs what's wrong with the settings.
pub fn deliver_all() {
  mailer = mail_settings.mailer() catch _ { return }
  site_url = mail_settings.site_url() catch _ { return }
  Outbox {}.run_calls(database, :one_peer, job => deliver(mailer, site_url, job))
}

fn deliver(mailer: Mailer, site_url: Href, job: jobs.Job<Envelope>) {
  Envelope { to, letter } = job.value
  (subject, text) = wording(database.state(), letter, Clock.now()) else return
  email = email_of(to) else return
  address =
    smtp.Address.parse_international(email) else fail jobs.give_up(error.other("bad address"))
  link: Href = "{site_url}/{letter.screen}"
  message = smtp.Mail {
    sender: smtp.Mailbox { name: "School's Closed Again", address: mailer.sender },
    to: [smtp.Mailbox { name: "", address }],
    subject,
    text: "{text}\n\n{link}\n",
  }

  // A mailbox hides a second email with the same key, so a try that's worded anew needs its own.
  key = "{job.idempotency_key}-{codec.hex(sha256.sha256(message.text)[..8])}"

  // A relay can take minutes to accept it. If it's out of date by then, it's tried again.
  verdict = mail.try_send_smtp_if(mailer.relay, key, message, () => {
    wording(database.state(), letter, Clock.now()) == (subject, text)
  })

  jobs.require_sent(verdict)
}

// Returns its subject and its text as things stand now, or none if it shouldn't be sent.
fn wording(db: State, letter: Letter, now: Moment) -> (Text, Text)? {
  if letter.only_while is some(condition) and not still_holds(db, condition, now) { return none }
  Ended { reader, visits, paragraphs } = letter.ended else return (letter.subject, letter.text)
  still_on = visits.filter_map(visit => booked_again(db, visit))
  if still_on.size == visits.size { return none }

  still_true = paragraphs.filter(it => it.rules_out.all(visit => booked_again(db, visit) is none))
  notes = still_on.map(visit => " ({dates.month_and_day(visit.day)} is still on)")
  rest = still_on.map(visit => still_hosting(visit, reader)) + still_true.map(it => it.text)
  ("{letter.subject}{notes.join("")}", "{letter.text}\n\n{rest.join("\n\n")}")
}

// Returns it as it's booked now, since its household may have a new number of children.
fn booked_again(db: State, visit: Visit) -> Visit? {
  booked = try db.visits.get((visit.day, visit.guest))?.visit
  if booked.host == visit.host { booked } else { none }
}

fn still_hosting(visit: Visit, reader: Str) -> Text {
  (host, whose) = if visit.host == reader { ("You", "their") } else { ("They", "your") }
  "{host}'re still hosting {whose} {words.children(visit.children)} on {dates.full(visit.day)}."
}

fn still_holds(db: State, condition: Condition, now: Moment) -> Bool {
  match condition {
    :proposed(id) => db.swaps.get(id) is some(swap)
      and swap.status is :proposed
      and not deadlines.has_run_out(swap, state.time_at(db.school, now))
    :agreed(id) => db.swaps.get(id)?.status == :agreed
  }
}

// Returns none if their account is disabled. An account whose invitation hasn't been accepted is
// only written to by its address.
fn email_of(recipient: Recipient) -> Text? {
  match recipient {
    :address(address) => if database.members().by_name(address)?.disabled == true {
      none
    } else {
      address
    }
    :account(id) => {
      member = try database.members().get(id)
      if member.disabled or member.invited { none } else { member.name }
    }
  }
}
