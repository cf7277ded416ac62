// What an email says of something that has ended, when its days are booked again before it's sent.
// "The swap" has Ann host on March 5, and Bo on March 12.
import server/scenarios { Checkpoint, last_as_reply, set_peer, wait }
import ./debts { agree_the_swap }
import ./main { play }
import ./notices { quiet_moment, subjects_to }
import ./single_days { open_street, Street }
import ./swaps { mar_5, mar_12, mar_19, wait_until }

with scenarios

// Returns each mail to them as its subject and then its lines that aren't blank. They're sorted,
// since they can arrive in any order.
fn inbox(name: Str, since: Checkpoint) -> List<List<Text>> {
  wait(10s)
  since.outgoing_calls("MAIL {name}@example.com")
    .map(mail => {
      lines = last_as_reply([copy mail]).body.lines().map(line => Text(line))
      [mail.header("subject")] + lines.filter(line => not line.is_blank())
    })
    .sorted()
}

fn subjects(name: Str, since: Checkpoint) -> List<Text> { inbox(name, since).map(mail => mail[0]) }

// The longest wait between tries is ten minutes.
fn bring_relay_back() {
  set_peer("smtp", :ok)
  wait(15m)
}

const agreed = "Your swap is agreed: Mar 5 and Mar 12"
const canceled = "Your swap is canceled: Mar 5 and Mar 12"

// ## A proposal that closes as another is accepted

test "the email that closes a second proposal says that the day they share is still on" {
  play(() => {
    Street { ann, bo, .. } = open_street()
    (first, _) = (ann.propose(bo), ann.propose(bo, they_host: mar_19))
    since = quiet_moment()
    bo.accept(first)
    expect inbox("ann", since)[0] == [
      "Your proposal is no longer possible: Mar 5 and Mar 19 (Mar 5 is still on)",
      "This is about your swap with Bo.",
      "You're still hosting their 1 child on Fri, Mar 5, 2027.",
      "They won't host your 2 children on Fri, Mar 19, 2027.",
      "https://app.example/swaps",
    ]
    expect subjects("ann", since)[1..] == [agreed]
  })
}

test "a request that closes because a swap has its day isn't emailed" {
  play(() => {
    Street { ann, bo, .. } = open_street()
    (swap, _) = (ann.propose(bo), ann.ask(bo, mar_12))
    since = quiet_moment()
    bo.accept(swap)
    expect subjects("ann", since) == [agreed]
  })
}

test "a proposal that closes because a single day is agreed says that day is still on" {
  play(() => {
    Street { ann, bo, .. } = open_street()
    (_, request) = (ann.propose(bo), ann.ask(bo, mar_12))
    since = quiet_moment()
    bo.accept(request)
    expect inbox("ann", since)[0][2..4] == [
      "They're still hosting your 2 children on Fri, Mar 12, 2027.",
      "You won't host their 1 child on Fri, Mar 5, 2027.",
    ]
  })
}

test "a proposal that ran out isn't emailed once the same days are agreed" {
  play(() => {
    Street { ann, bo, .. } = open_street()
    wait_until("2027-03-05T06:30")
    _ = bo.propose(ann, we_host: mar_12, they_host: mar_5)
    wait_until("2027-03-05T09:05")
    since = quiet_moment()
    ann.accept(bo.propose(ann, we_host: mar_12, they_host: mar_5))
    expect subjects("bo", since) == [agreed]
  })
}

test "a day isn't still on if the children are booked with another host" {
  play(() => {
    Street { ann, bo, di, .. } = open_street()
    (_, to_di) = (ann.ask(bo, mar_12), ann.ask(di, mar_12))
    since = quiet_moment()
    di.accept(to_di)
    expect inbox("ann", since)[0][2] == "They won't host your 2 children on Fri, Mar 12, 2027."
  })
}

// ## A canceling that's held up

// The relay goes down, Bo cancels the swap, and ten minutes pass. Returns a checkpoint from before.
fn bo_cancels_unheard(street: Street) -> Checkpoint {
  (id, since) = (agree_the_swap(street.ann, street.bo), quiet_moment())
  set_peer("smtp", :down)
  street.bo.cancel(id)
  wait(10m)
  since
}

test "a canceling isn't emailed once the same days are agreed, unless those are canceled too" {
  play(() => {
    street = open_street()
    since = bo_cancels_unheard(street)
    (id, is_canceled_again) = (agree_the_swap(street.ann, street.bo), each(false, true))
    if is_canceled_again { street.bo.cancel(id) }
    bring_relay_back()
    expect subjects("ann", since) == if is_canceled_again { [canceled, canceled] } else { [agreed] }
  })
}

test "a canceling that was held up says which of its days has been booked again" {
  play(() => {
    street = open_street()
    since = bo_cancels_unheard(street)
    street.bo.accept(street.ann.propose(street.bo, they_host: mar_19))
    bring_relay_back()
    expect subjects("ann", since)[0] == "Your swap is agreed: Mar 5 and Mar 19"
    expect inbox("ann", since)[1..] == [
      [
        "Your swap is canceled: Mar 5 and Mar 12 (Mar 5 is still on)",
        "This is about your swap with Bo.",
        "You're still hosting their 1 child on Fri, Mar 5, 2027.",
        "They won't host your 2 children on Fri, Mar 12, 2027.",
        "No day counts as given. Neither of you owes the other a day.",
        "https://app.example/swaps",
      ],
    ]
  })
}
