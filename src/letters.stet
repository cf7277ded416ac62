// The queue of emails. Each is saved with the change that it's about, and is sent afterward.
import error
import json { Json }
import smtp
import server/jobs
import server/mail
import server/saved_state { Tx }
import ./deadlines
import ./mail_settings { Mailer }
import ./state { database }

// `screen` is the first part of the address that the email links to. Letters can be held up, and
// are retried in any order, so one that has `only_while` is dropped once that's no longer so.
pub data Letter { subject: Text, text: Text, screen: Text, only_while: Condition? = none }

// Each has a swap's id.
pub type Condition = proposed(Text) | agreed(Text)

pub type Recipient = account(Text) | address(Text)

data Envelope { to: Recipient, letter: Letter }

pub Letter is Json { is_saved = true }
pub Condition is Json { is_saved = true }
pub Recipient is Json { is_saved = true }
Envelope is Json { is_saved = true }

data Outbox {}

Outbox is jobs.Queue {
  name = "letters"
  Value = Envelope
}

pub fn send(edit tx: Tx, to: Recipient, letter: Letter) {
  Outbox {}.add(edit tx, copy tx.user_id, Envelope { to, letter })
}

// Sends them until the server stops. `account_mail.send_links` logs what's wrong with the settings.
pub fn deliver_all() {
  mailer = mail_settings.mailer() catch _ { return }
  site_url = mail_settings.site_url() catch _ { return }
  Outbox {}.run_calls(database, :one_peer, job => deliver(mailer, site_url, job))
}

fn deliver(mailer: Mailer, site_url: Href, job: jobs.Job<Envelope>) {
  Envelope { to, letter } = job.value
  if letter.only_while is some(condition) and not still_holds(condition) { return }
  email = email_of(to) else return
  address =
    smtp.Address.parse_international(email) else fail jobs.give_up(error.other("bad address"))
  link: Href = "{site_url}/{letter.screen}"
  message = smtp.Mail {
    sender: smtp.Mailbox { name: "School's Closed Again", address: mailer.sender },
    to: [smtp.Mailbox { name: "", address }],
    subject: letter.subject,
    text: "{letter.text}\n\n{link}\n",
  }

  jobs.require_sent(mail.try_send_smtp(mailer.relay, job.idempotency_key, message))
}

fn still_holds(condition: Condition) -> Bool {
  db = database.state()
  match condition {
    :proposed(id) => db.swaps.get(id) is some(swap)
      and swap.status is :proposed
      and not deadlines.has_run_out(swap, state.time_at(db.school, Clock.now()))
    :agreed(id) => db.swaps.get(id)?.status == :agreed
  }
}

// Returns none if their account is disabled. An account whose invitation hasn't been accepted is
// only written to by its address.
fn email_of(recipient: Recipient) -> Text? {
  match recipient {
    :address(address) => if database.members().by_name(address)?.disabled == true {
      none
    } else {
      address
    }
    :account(id) => {
      member = try database.members().get(id)
      if member.disabled or member.invited { none } else { member.name }
    }
  }
}
