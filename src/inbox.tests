// The helpers that read a scene's email. `name` is the part of an address before "@example.com".
import server/scenarios { Checkpoint, becomes_true, checkpoint, last_as_reply, wait }

// `lines` leaves out those that are blank.
pub data Mail { subject: Text, lines: List<Text> }

pub Mail is Ordered

// Lets the mail that's on its way arrive first.
pub fn quiet_moment() -> Checkpoint {
  wait(10s)
  checkpoint()
}

// Waits for the mail that's on its way, and returns theirs in the order that it came. Mail that was
// queued together can come in any order, so sort it.
pub fn mails_to(name: Str, since: Checkpoint) -> List<Mail> {
  wait(10s)
  arrived(name, since)
}

fn arrived(name: Str, since: Checkpoint) -> List<Mail> {
  since.outgoing_calls("MAIL {name.lower_ascii()}@example.com").map(sent => {
    lines = last_as_reply([copy sent]).body.lines().map(line => Text(line))
    Mail { subject: sent.header("subject"), lines: lines.filter(line => not line.is_blank()) }
  })
}

// Returns the lines of the newest mail to them, which are empty if there's none.
pub fn mail_to(name: Str, since: Checkpoint) -> List<Text> {
  mails_to(name, since).last()?.lines else []
}

pub fn subjects_to(name: Str, since: Checkpoint) -> List<Text> {
  mails_to(name, since).map(mail => mail.subject)
}

// Returns the code in the newest mail to them, which starts with that or with a link that ends in
// it.
pub fn mailed_code(name: Str, since: Checkpoint) -> Text {
  expect becomes_true(20s, () => not arrived(name, since).is_empty())
  line = copy (arrived(name, since).last() else panic("it has come")).lines[0]
  Text(line.cut('#').1 else line)
}
