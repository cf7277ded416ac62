// The queue of emails. Each is saved with the change that it's about, and is sent afterward.
// wording.stet has what they say.
import codec
import error
import json { Json }
import sha256
import smtp
import server/jobs
import server/mail
import server/saved_state { Tx }
import ./mail_settings { Mailer }
import ./rows { Visit }
import ./state { database }
import ./wording

// Its text is the `opening`, and then the `paragraphs`. `screen` is the first part of the address
// that it links to. Letters can be held up, and are retried in any order, so one that has
// `only_while` is dropped once that's no longer so.
pub data Letter {
  subject: Text,
  opening: Text,
  paragraphs: List<Paragraph> = [],
  screen: Text,
  only_while: Condition? = none,
}

// The first two have a swap's id. The last holds until all of its `visits` have been booked again,
// and its `reader` is a household's id.
pub type Condition = proposed(Text) | agreed(Text) | called_off(reader: Text, visits: List<Visit>)

// This is left out if any of the visits that it `rules_out` is booked.
pub data Paragraph { text: Text, rules_out: List<Visit> = [] }

pub type Recipient = account(Text) | address(Text)

data Envelope { to: Recipient, letter: Letter }

pub Letter is Json {
  is_saved = true
  version = 2
  fn upgrade(take old: LetterV1) -> Letter { old.upgraded() }
}

pub Condition is Json { is_saved = true }
pub Paragraph is Json { is_saved = true }
pub Recipient is Json { is_saved = true }
Envelope is Json { is_saved = true }

data Outbox {}

Outbox is jobs.Queue {
  name = "letters"
  Value = Envelope
}

pub fn send(edit tx: Tx, to: Recipient, letter: Letter) {
  Outbox {}.add(edit tx, copy tx.user_id, Envelope { to, letter })
}

// Sends them until the server stops. `account_mail.send_links` logs what's wrong with the settings.
pub fn deliver_all() {
  mailer = mail_settings.mailer() catch _ { return }
  site_url = mail_settings.site_url() catch _ { return }
  Outbox {}.run_calls(database, :one_peer, job => deliver(mailer, site_url, job))
}

fn deliver(mailer: Mailer, site_url: Href, job: jobs.Job<Envelope>) {
  Envelope { to, letter } = job.value
  worded = wording.as_sent(database.state(), letter, Clock.now()) else return
  email = email_of(to) else return
  address =
    smtp.Address.parse_international(email) else fail jobs.give_up(error.other("bad address"))
  link: Href = "{site_url}/{letter.screen}"
  message = smtp.Mail {
    sender: smtp.Mailbox { name: "School's Closed Again", address: mailer.sender },
    to: [smtp.Mailbox { name: "", address }],
    subject: worded.subject,
    text: "{worded.text}\n\n{link}\n",
  }

  // A mailbox hides a second email with the same key, so a try that's worded anew needs its own.
  key = "{job.idempotency_key}-{codec.hex(sha256.sha256(message.text)[..8])}"

  // A relay can take minutes to accept it. If it's out of date by then, it's tried again.
  verdict = mail.try_send_smtp_if(mailer.relay, key, message, () => {
    wording.as_sent(database.state(), letter, Clock.now()) == worded
  })

  jobs.require_sent(verdict)
}

// Returns none if their account is disabled. An account whose invitation hasn't been accepted is
// only written to by its address.
fn email_of(recipient: Recipient) -> Text? {
  match recipient {
    :address(address) => if database.members().by_name(address)?.disabled == true {
      none
    } else {
      address
    }
    :account(id) => {
      member = try database.members().get(id)
      if member.disabled or member.invited { none } else { member.name }
    }
  }
}

// ## Letters that an older build left waiting

// Its `text` is the whole email, or the opening of one that has `ended`.
data LetterV1 {
  subject: Text,
  text: Text,
  screen: Text,
  only_while: Condition? = none,
  ended: Ended? = none,
}

data Ended { reader: Text, visits: List<Visit>, paragraphs: List<Paragraph> }

pub LetterV1 is Json { is_saved = true }
pub Ended is Json { is_saved = true }

fn LetterV1.upgraded(take self) -> Letter {
  LetterV1 { subject, text, screen, only_while, ended } = take self
  Ended { reader, visits, paragraphs } = ended
    else return Letter { subject, opening: text, screen, only_while }
  Letter {
    subject,
    opening: text,
    paragraphs,
    screen,
    only_while: Condition.called_off(reader, visits),
  }
}
