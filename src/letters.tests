// What an email says of something that has ended, when its days are booked again before it's sent.
// "The swap" has Ann host on March 5, and Bo on March 12.
import time { Date }
import server/scenarios { Checkpoint, checkpoint, kill, set_peer, start, wait }
import ../share/dates
import ./closures
import ./inbox { Mail, mails_to, quiet_moment, subjects_to }
import ./main { play }
import ./own_swaps { OwnSwap }
import ./rows { Booking }
import ./scenes {
  admit_household, agree_the_swap, Family, host_on, mar_5, mar_12, mar_19, open_street, partner_of,
  refusal, remove_household, Street, wait_until,
}
import ./state { State }
import ./wording { Email }

with scenarios

// The longest wait between tries is ten minutes.
fn bring_relay_back() {
  set_peer("smtp", :ok)
  wait(15m)
}

const agreed = "Your swap is agreed: Mar 5 and Mar 12"
const canceled = "Your swap is canceled: Mar 5 and Mar 12"

// ## A proposal that closes as another is accepted

test "the email that closes a second proposal says that the day they share is still on" {
  play(() => {
    Street { ann, bo, .. } = open_street()
    (first, _) = (ann.propose(bo), ann.propose(bo, they_host: mar_19))
    since = quiet_moment()
    bo.accept(first)
    expect mails_to("ann", since).sorted()[0] == Mail {
      subject: "Your proposal is no longer possible: Mar 5 and Mar 19 (Mar 5 is still on)",
      lines: [
        "This is about your swap with Bo.",
        "You're still hosting their 1 child on Fri, Mar 5, 2027.",
        "They won't host your 2 children on Fri, Mar 19, 2027.",
        "https://app.example/swaps",
      ],
    }

    expect subjects_to("ann", since).sorted()[1..] == [agreed]
  })
}

test "a request that closes because a swap has its day isn't emailed" {
  play(() => {
    Street { ann, bo, .. } = open_street()
    (swap, _) = (ann.propose(bo), ann.ask(bo, mar_12))
    since = quiet_moment()
    bo.accept(swap)
    expect subjects_to("ann", since).sorted() == [agreed]
  })
}

test "a proposal that closes because a single day is agreed says that day is still on" {
  play(() => {
    Street { ann, bo, .. } = open_street()
    (_, request) = (ann.propose(bo), ann.ask(bo, mar_12))
    since = quiet_moment()
    bo.accept(request)
    expect mails_to("ann", since).sorted()[0].lines[1..3] == [
      "They're still hosting your 2 children on Fri, Mar 12, 2027.",
      "You won't host their 1 child on Fri, Mar 5, 2027.",
    ]
  })
}

test "a proposal that ran out isn't emailed once the same days are agreed" {
  play(() => {
    Street { ann, bo, .. } = open_street()
    wait_until("2027-03-05T06:30")
    _ = bo.propose(ann, we_host: mar_12, they_host: mar_5)
    wait_until("2027-03-05T09:05")
    since = quiet_moment()
    ann.accept(bo.propose(ann, we_host: mar_12, they_host: mar_5))
    expect subjects_to("bo", since).sorted() == [agreed]
  })
}

test "a day isn't still on if the children are booked with another host" {
  play(() => {
    Street { ann, bo, di, .. } = open_street()
    (_, to_di) = (ann.ask(bo, mar_12), ann.ask(di, mar_12))
    since = quiet_moment()
    di.accept(to_di)
    expect mails_to("ann", since).sorted()[0].lines[1]
      == "They won't host your 2 children on Fri, Mar 12, 2027."
  })
}

// ## A canceling that's held up

// The relay goes down, Bo cancels the swap, and ten minutes pass. Returns a checkpoint from before.
fn bo_cancels_unheard(street: Street) -> Checkpoint {
  (id, since) = (agree_the_swap(street.ann, street.bo), quiet_moment())
  set_peer("smtp", :down)
  street.bo.cancel(id)
  wait(10m)
  since
}

test "a canceling isn't emailed once the same days are agreed, unless those are canceled too" {
  play(() => {
    street = open_street()
    since = bo_cancels_unheard(street)
    (id, is_canceled_again) = (agree_the_swap(street.ann, street.bo), each(false, true))
    if is_canceled_again { street.bo.cancel(id) }
    bring_relay_back()
    expect subjects_to("ann", since).sorted()
      == if is_canceled_again { [canceled, canceled] } else { [agreed] }
  })
}

test "a canceling that was held up says which of its days has been booked again" {
  play(() => {
    street = open_street()
    since = bo_cancels_unheard(street)
    street.bo.accept(street.ann.propose(street.bo, they_host: mar_19))
    bring_relay_back()
    expect subjects_to("ann", since).sorted()[0] == "Your swap is agreed: Mar 5 and Mar 19"
    expect mails_to("ann", since).sorted()[1..] == [
      Mail {
        subject: "Your swap is canceled: Mar 5 and Mar 12 (Mar 5 is still on)",
        lines: [
          "This is about your swap with Bo.",
          "You're still hosting their 1 child on Fri, Mar 5, 2027.",
          "They won't host your 2 children on Fri, Mar 12, 2027.",
          "No day counts as given. Neither of you owes the other a day.",
          "https://app.example/swaps",
        ],
      },
    ]
  })
}

test "a day is still on for a household that has had another child, and after a restart" {
  play(() => {
    street = open_street()
    since = bo_cancels_unheard(street)
    street.ann.accept(street.bo.with_children(2).ask(street.ann, mar_5))
    kill()
    start([])
    bring_relay_back()
    expect mails_to("ann", since).sorted()[0].lines[1]
      == "You're still hosting their 2 children on Fri, Mar 5, 2027."
  })
}

test "a request that's declined, made again and accepted while the relay is down is only said to be agreed" {
  play(() => {
    (Street { bo, cy, .. }, since) = (open_street(), quiet_moment())
    set_peer("smtp", :down)
    bo.decline(cy.ask(bo, mar_12))
    bo.accept(cy.ask(bo, mar_12))
    bring_relay_back()
    expect subjects_to("cy", since) == ["Your single day is agreed: Mar 12"]
    expect mails_to("bo", since).is_empty()
  })
}

// ## Letters that an older build left waiting

fn as_sent(saved: Str, db: State) -> Email? {
  wording.as_sent(db, json.decode_saved<Letter>(saved), Clock.now())
}

test "a letter that was saved as one text is sent as it was written, unless it's out of date" {
  plain = `{"subject":"Canceled","text":"About Bo.\n\nThey won't host.","screen":"swaps"}`
  expect as_sent(plain, State {})
    == Email { subject: "Canceled", text: "About Bo.\n\nThey won't host." }
  stale = `{"subject":"Agreed","text":"About Bo.","screen":"swaps","only_while":{"agreed":"1"}}`
  expect as_sent(stale, State {}) is none
}

test "a letter about an ending still goes by which of its days have been booked again" {
  visits = [
    Visit { day: mar_12, host: "bo", guest: "ann", children: 2 },
    Visit { day: mar_5, host: "ann", guest: "bo", children: 1 },
  ]
  saved = `
    {"subject":"Canceled","text":"About Bo.","screen":"swaps","ended":{
      "reader":"ann",
      "visits":[
        {"day":"2027-03-12","host":"bo","guest":"ann","children":2},
        {"day":"2027-03-05","host":"ann","guest":"bo","children":1}],
      "paragraphs":[
        {"text":"Not the 12th.",
         "rules_out":[{"day":"2027-03-12","host":"bo","guest":"ann","children":2}]},
        {"text":"Square.","rules_out":[]}]}}
    `

  var db = State {}
  expect as_sent(saved, db)
    == Email { subject: "Canceled", text: "About Bo.\n\nNot the 12th.\n\nSquare." }
  db.visits.put((mar_12, "ann"), Booking { swap_id: "again", visit: visits[0] })
  expect as_sent(saved, db) == Email {
    subject: "Canceled (Mar 12 is still on)",
    text: "About Bo.\n\nThey're still hosting your 2 children on Fri, Mar 12, 2027.\n\nSquare.",
  }

  db.visits.put((mar_5, "bo"), Booking { swap_id: "again", visit: visits[1] })
  expect as_sent(saved, db) is none
}

// ## Any ending, in any order
// Ann and Bo's bookings all share days. Lou and Kim are their second adults, who do nothing, and so
// are sent every email.

table Deal   | is_anns: Bool | we_host: Date? | they_host: Date {
  anns_swap  | true          | mar_5          | mar_12
  later_swap | true          | mar_5          | mar_19
  bos_swap   | false         | mar_12         | mar_5
  anns_day   | true          | none           | mar_12
  bos_day    | false         | none           | mar_5
}

type Ending = declined | withdrawn | canceled | cant_host | school_open | removed
type Step = propose(Deal) | agree(Deal) | end(Deal, Ending) | switch_relay

test "an email about an ending calls off just the days that aren't booked when it's sent" (
  starts_down: Bool,
  steps: [Step; 8],
) {
  set_time_limit(5m)
  play(() => {
    var pair = Pair.new()
    if starts_down { pair.take(:switch_relay) }
    for step in steps { pair.take(step) }
    if pair.is_relay_down { pair.take(:switch_relay) }
  })
}

test "so it does after each kind of ending, whichever of its days are then booked again" {
  set_time_limit(5m)
  (ending, again) = (each(Ending.all), each(Deal.bos_swap, Deal.later_swap, Deal.anns_day))
  play(() => {
    var pair = Pair.new()
    steps: List<Step> = [:switch_relay, :end(:anns_swap, ending), :agree(again), :switch_relay]
    for step in steps { pair.take(step) }
  })
}

// `emailed` has the ids of those that had ended at `since`, when the mail was last read. `replaced`
// has those whose days have all been booked since they ended, so that a try may have dropped them.
data Pair {
  street: Street,
  since: Checkpoint,
  emailed: List<Text> = [],
  replaced: Set<Text> = Set(),
  anns_proposals: List<Text> = [],
  is_relay_down: Bool = false,
}

fn Pair.new() -> Pair {
  street = open_street()
  _ = (partner_of(street.ann, "lou"), partner_of(street.bo, "kim"))
  Pair { street, since: quiet_moment() }
}

// A step that isn't possible is refused, and stops there.
fn Pair.take(edit self, step: Step) {
  _ = refusal(() => match step {
    :propose(deal) => _ = @propose(deal)
    :agree(deal) => _ = @agree(deal)
    :end(deal, ending) => @end(deal, ending)
    :switch_relay => {
      @is_relay_down = not @is_relay_down
      if @is_relay_down { set_peer("smtp", :down) } else { bring_relay_back() }
    }
  })

  @read_mail()
}

// Returns its proposer, and then the other household.
fn Pair.sides(self, deal: Deal) -> (Family, Family) {
  if deal.is_anns { (@street.ann, @street.bo) } else { (@street.bo, @street.ann) }
}

// Returns the id of this deal, if it's open or agreed.
fn Pair.find(self, deal: Deal) -> Text? {
  @sides(deal).0
    .swaps()
    .first_where(it => {
      it.stage is :theirs_to_answer | :agreed(_)
        and @anns_proposals.has(it.id) == deal.is_anns
        and (it.we_host?.day, it.they_host?.day) == (deal.we_host, some(deal.they_host))
    })
    .map(it => copy it.id)
}

fn Pair.propose(edit self, deal: Deal) -> Text {
  if @find(deal) is some(id) { return id }
  (us, them) = @sides(deal)
  id = us.propose(them, we_host: deal.we_host, they_host: deal.they_host)
  if deal.is_anns { @anns_proposals.push(id) }
  id
}

fn Pair.agree(edit self, deal: Deal) -> Text {
  id = @propose(deal)
  @read_mail()
  @sides(deal).1.accept(id)
  @read_mail()
  id
}

// Proposes or agrees it first if it has to, and afterward makes its days possible again.
fn Pair.end(edit self, deal: Deal, ending: Ending) {
  id = if ending is :declined | :withdrawn { @propose(deal) } else { @agree(deal) }
  ((us, them), admin) = (@sides(deal), copy @street.admin)
  match ending {
    :declined => them.decline(id)
    :withdrawn => us.withdraw(id)
    :canceled => us.cancel(id)
    :cant_host => {
      them.cancel(id, instead: :other_plans)
      them.answer(deal.they_host, :can_host(3))
    }
    :school_open => {
      admin.send(Server.closures.remove(deal.they_host))
      admin.send(Server.closures.add("Snow", deal.they_host, none))
    }
    :removed => {
      remove_household(admin, "Bo")
      admit_household(admin, "Bo")
    }
  }
}

// Compares the mail that has come with what the two households' screens show now.
fn Pair.read_mail(edit self) {
  Street { ann, bo, .. } = copy @street
  ended = ann.swaps().filter(it => it.stage is :ended(_))
  for own in ended {
    if not is_any_off(days_in_words(own, ann, bo)) { @replaced.add(own.id) }
  }

  if @is_relay_down { return }
  @check_inbox("lou", ann, bo)
  @check_inbox("kim", bo, ann)
  @emailed = ended.map(it => it.id)
  @since = checkpoint()
}

fn Pair.check_inbox(self, reader: Str, us: Family, them: Family) {
  mails = mails_to(reader, @since).filter(mail => is_about_an_ending(mail.subject))
  var due = us.swaps()
    .filter(it => not @emailed.has(it.id))
    .filter(it => is_told(it, we_proposed: @anns_proposals.has(it.id) == (us.id == @street.ann.id)))
    .sorted_by(it => @replaced.has(it.id))
  for mail in mails {
    said = mail.lines.filter(is_about_a_day).sorted()
    expect is_any_off(said) and due.map(it => days_in_words(it, us, them)).has(said)
    if due.find_where(it => days_in_words(it, us, them) == said) is some(at) { _ = due.remove(at) }
    check_reasons(mail)
  }

  expect due.all(it => @replaced.has(it.id))
}

fn is_any_off(lines: [Text]) -> Bool { lines.any(line => line.contains("won't host")) }

fn is_about_an_ending(subject: Str) -> Bool {
  ["declined", "withdrawn", "no longer possible", "canceled"].any(word => subject.contains(word))
}

fn is_about_a_day(line: Str) -> Bool {
  line.contains("won't host") or line.contains("still hosting")
}

fn is_told(own: OwnSwap, we_proposed: Bool) -> Bool {
  :ended(why) = own.stage else return false
  if why == "No longer possible" { we_proposed } else { why is not "You declined" | "You withdrew" }
}

fn days_in_words(own: OwnSwap, us: Family, them: Family) -> List<Text> {
  [(own.they_host, us, "They", "your"), (own.we_host, them, "You", "their")]
    .filter_map(((leg, guest, host, whose)) => {
      day = try leg?.day
      verb = if host_on(guest, day) is none { " won't host" } else { "'re still hosting" }
      "{host}{verb} {whose} {guest.children.with_noun("child", "children")} on {dates.full(day)}."
    })
    .sorted()
}

// Nor may the subject, or the reason that's given, rule out a day that's still on.
fn check_reasons(mail: Mail) {
  Mail { subject, lines } = mail
  for day in [mar_5, mar_12, mar_19] {
    is_on = lines.any(line => line.contains("still hosting") and line.contains(dates.full(day)))
    expect subject.ends_with("({dates.month_and_day(day)} is still on)") == is_on
    if not is_on { continue }
    expect not lines.any(line => line.ends_with("can no longer host on {dates.full(day)}."))
    expect not lines.has("One of the two households is no longer in the swap.")
  }
}

test "school is only said to be open on a day that hasn't been listed and booked again" {
  play(() => {
    Street { admin, ann, bo, .. } = open_street()
    (_, since) = (agree_the_swap(ann, bo), quiet_moment())
    set_peer("smtp", :down)
    removed = each(mar_5, mar_12)
    admin.send(Server.closures.remove(removed))
    admin.send(Server.closures.add("Snow", removed, none))
    bo.accept(ann.ask(bo, mar_12))
    bring_relay_back()
    mail = mails_to("ann", since).first_where(it => it.subject.starts_with(canceled))
      else panic("not sent")
    expect mail.lines.has("School is open on one of those days after all.") == (removed == mar_5)
  })
}
