import calls { Seen }
import server/scenarios { Checkpoint, TestClient, checkpoint, kill, set_peer, start, wait }
import ../share/dates { on }
import ./adults
import ./closures
import ./days
import ./households { Profile }
import ./inbox { mail_to, mails_to, quiet_moment, subjects_to }
import ./main { play }
import ./roster
import ./scenes {
  adult_id, ann_and_bo, applicant, chicago, entry_of, Family, family, invited, joined, mar_5,
  mar_12, mar_19, mar_26, open_school, open_street, partner_of, promote, remove_household,
  set_account_disabled, set_up_school, signed_in, some_contact, Street, wait_until,
}

with scenarios

test "a proposal and its acceptance are each mailed to the others, from their side" {
  play(() => {
    (ann, bo) = ann_and_bo(open_school())
    _ = partner_of(bo, "kim")
    proposing = quiet_moment()
    id = ann.propose(bo)
    expect mail_to("ann", proposing).is_empty()
    expect mail_to(each("bo", "kim"), proposing) == [
      "This is about your swap with Ann.",
      "They would host your 1 child on Fri, Mar 5, 2027.",
      "You would host their 2 children on Fri, Mar 12, 2027.",
      "This proposal runs out at 9:00 am on Fri, Mar 5, 2027.",
      "https://app.example/swaps",
    ]

    accepting = quiet_moment()
    bo.accept(id)
    expect mail_to("ann", accepting)[1] == "They will host your 2 children on Fri, Mar 12, 2027."
    expect mail_to("kim", accepting)[1] == "They will host your 1 child on Fri, Mar 5, 2027."
    expect mail_to("bo", accepting).is_empty()
  })
}

test "no mail about a swap has contact details" {
  play(() => {
    (ann, bo) = ann_and_bo(open_school())
    ann.add_contact(some_contact)
    since = quiet_moment()
    ann.accept(bo.propose(ann, we_host: mar_12, they_host: mar_5))
    mail = mail_to("bo", since).join("\n")
    expect mail.contains("They will host")
    expect not mail.contains("555-0101")
      and not mail.contains("Elm")
      and not mail.contains("peanuts")
  })
}

test "a cancellation is mailed with its reason, even if the server is killed at once" {
  play(() => {
    admin = open_school()
    (ann, bo) = ann_and_bo(admin)
    id = ann.propose(bo)
    bo.accept(id)
    since = quiet_moment()
    is_school_open = each(true, false)
    if is_school_open {
      admin.send(Server.closures.remove(mar_12))
    } else {
      ann.cancel(id, "Chickenpox")
    }

    kill()
    start([])
    wait(2m)
    expect mail_to("bo", since)[1..4] == [
      "They won't host your 1 child on Fri, Mar 5, 2027.",
      "You won't host their 2 children on Fri, Mar 12, 2027.",
      if is_school_open {
        "School is open on one of those days after all."
      } else {
        "Ann wrote: Chickenpox"
      },
    ]
  })
}

test "a swap that's canceled while the relay is down isn't then said to be agreed" {
  play(() => {
    (ann, bo) = ann_and_bo(open_school())
    id = ann.propose(bo)
    since = quiet_moment()
    set_peer("smtp", :down)
    bo.accept(id)
    wait(1m)
    bo.cancel(id)
    set_peer("smtp", :ok)
    wait(1h)
    expect subjects_to("ann", since).last() == "Your swap is canceled: Mar 5 and Mar 12"
  })
}

test "a proposal that runs out while the relay is down isn't then said to be waiting" {
  play(() => {
    (ann, bo) = ann_and_bo(open_school(chicago))
    wait_until("2027-03-05T10:15")
    since = checkpoint()
    set_peer("smtp", :down)
    _ = ann.propose(bo)
    wait(1h)
    set_peer("smtp", :ok)
    wait(2h)
    expect subjects_to("bo", since).is_empty()
  })
}

// What the proposer's household and its partner should be told, once a swap has come to this.
table Outcome | to_proposer: Str                      | to_partner: Str {
  open        | ""                                    | "A swap is waiting for your answer"
  declined    | "Your proposal was declined"          | ""
  withdrawn   | ""                                    | "A proposal was withdrawn"
  lapsed      | "Your proposal is no longer possible" | ""
  agreed      | "Your swap is agreed"                 | "Your swap is agreed"
  canceled    | "Your swap is canceled"               | "Your swap is canceled"
  school_open | "Your swap is canceled"               | "Your swap is canceled"
  removed     | "Your swap is canceled"               | "Your swap is canceled"
}

test "mail that was held up says only how a swap stands now, whatever has happened to it" {
  outcome = each(Outcome.all)
  play(() => {
    admin = open_school()
    (ann, bo) = ann_and_bo(admin)
    _ = (partner_of(ann, "lou"), partner_of(bo, "kim"))
    since = quiet_moment()
    set_peer("smtp", :down)
    id = ann.propose(bo)
    if outcome is :agreed | :canceled | :school_open | :removed { bo.accept(id) }
    wait(1m)
    match outcome {
      :open | :agreed => {}
      :declined => bo.decline(id)
      :withdrawn => ann.withdraw(id)
      :lapsed => bo.answer(mar_12, :other_plans)
      :canceled => bo.cancel(id)
      :school_open => admin.send(Server.closures.remove(mar_12))
      :removed => remove_household(admin, "Bo")
    }

    set_peer("smtp", :ok)
    wait(1h)
    for (name, news) in [("lou", outcome.to_proposer), ("kim", outcome.to_partner)] {
      expect subjects_to(name, since).map(subject => Text(subject.cut(':').0)).join(", ") == news
    }
  })
}

test "an organizer hears of an applicant, who hears when they're let in" {
  play(() => {
    (admin, applying) = (signed_in("admin"), quiet_moment())
    _ = applicant("Ann", 1)
    expect mail_to("admin", applying)[0].starts_with("A household would like to join the swap.")
    admin.send(Server.roster.admit(Seen.of(entry_of(admin, "Ann"))))
    expect mail_to("ann", applying)[0].starts_with("An organizer has let your household in.")
  })
}

test "an adult who is invited to a household is told how to join it" {
  play(() => {
    ((ann, _), since) = (ann_and_bo(open_school()), quiet_moment())
    ann.client.send(Server.adults.invite("kim@example.com"))
    expect mail_to("kim", since)[0].ends_with("childcare swap: Ann.")
    expect mail_to("kim", since).last() == "https://app.example/household"
  })
}

// Has Kim join that household, and returns a checkpoint from just before she does.
fn kim_joins(admin: TestClient, home: Family, is_organizer: Bool = false) -> Checkpoint {
  kim = joined("kim")
  if is_organizer { promote(admin, "kim") }
  home.client.send(Server.adults.invite("kim@example.com"))
  since = quiet_moment()
  kim.send(Server.adults.join(home.id))
  since
}

fn mail_counts(names: [Str], since: Checkpoint) -> List<Int> {
  names.map(name => subjects_to(name, since).size)
}

test "the organizers and a household's partners hear of its new adult, but not one that it has only asked" {
  play(() => {
    admin = open_school(chicago)
    admin.send(Server.closures.add("Snow", mar_26, none))
    _ = invited("clerk", :organizer)
    (ann, bo) = ann_and_bo(admin)
    cy = family(admin, "Cy", 1, [:other_plans, :other_plans, :can_host(1), :needs_cover])
    bo.answer(mar_26, :can_host(1))
    bo.accept(ann.propose(bo))
    _ = cy.propose(bo, we_host: mar_19, they_host: mar_26)
    bo.add_contact(some_contact)

    since = kim_joins(admin, bo)
    expect mail_counts(["ann", "admin", "clerk", "cy", "bo", "kim"], since) == [1, 1, 1, 0, 0, 0]
    for (name, screen) in [("ann", "swaps"), ("admin", "organize"), ("clerk", "organize")] {
      expect mail_to(name, since) == [
        "kim has joined a household in your school's childcare swap: Bo.",
        "They can now answer for it, and see the contact details of the households that it has agreed swaps with.",
        "https://app.example/{screen}",
      ]
    }
  })
}

test "each adult hears of it once, though they organize and have two swaps, and the new one doesn't" {
  play(() => {
    admin = open_school()
    admin.send(Server.closures.add("Snow", mar_26, none))
    ann = family(admin, "Ann", 1, [:can_host(1), :needs_cover, :needs_cover, :can_host(1)])
    bo = family(admin, "Bo", 1, [:needs_cover, :can_host(1), :can_host(1), :needs_cover])
    _ = partner_of(ann, "lou")
    promote(admin, "ann")
    bo.accept(ann.propose(bo))
    ann.accept(bo.propose(ann, we_host: mar_19, they_host: mar_26))
    since = kim_joins(admin, bo, is_organizer: true)
    expect mail_counts(["ann", "lou", "admin", "kim"], since) == [1, 1, 1, 0]
  })
}

test "a partner hears of a new adult until their swap is over or canceled" {
  (day, is_canceled, is_told) = each(("12", false, true), ("13", false, false), ("02", true, false))
  play(() => {
    admin = open_school(chicago)
    (ann, bo) = ann_and_bo(admin)
    id = ann.propose(bo)
    bo.accept(id)
    if is_canceled { ann.cancel(id) }
    wait_until("2027-03-{day}T23:00")
    expect mail_counts(["ann", "admin"], kim_joins(admin, bo)) == [if is_told { 1 } else { 0 }, 1]
  })
}

test "nobody hears of an adult who starts a household, leaves one, or joins one that's out" {
  play(() => {
    admin = open_school()
    ((ann, bo), kim, (clerk, _)) = (ann_and_bo(admin), joined("kim"), invited("clerk", :organizer))
    lou = partner_of(ann, "lou")
    bo.client.send(Server.adults.invite("kim@example.com"))
    remove_household(admin, "Bo")
    since = quiet_moment()
    clerk.send(Server.households.create(Profile { name: "Clerk", children: 1 }))
    lou.client.send(Server.adults.remove(adult_id(lou.client, "lou")))
    kim.send(Server.adults.join(bo.id))
    expect mail_to("admin", since).is_empty()
  })
}

test "a disabled account isn't mailed an invitation" {
  play(() => {
    admin = open_school()
    (ann, _) = ann_and_bo(admin)
    set_account_disabled(admin, "bo")
    since = quiet_moment()
    ann.client.send(Server.adults.invite("Bo@example.com"))
    expect mail_to("bo", since).is_empty()
  })
}

test "new closures are announced in one mail, but not to a waiting household or a disabled account" {
  play(() => {
    admin = open_school()
    ((_, bo), cy) = (ann_and_bo(admin), applicant("Cy", 1))
    _ = partner_of(bo, "kim")  // so that the household stays in without Bo
    for own in cy.send(Server.days.mine()) {
      cy.send(Server.days.set_answer(own.day, :needs_cover))
    }

    set_account_disabled(admin, "bo")
    since = quiet_moment()
    admin.send(Server.closures.add("Break", on("2027-04-02"), on("2027-04-05")))
    admin.send(Server.closures.add("Election", on("2027-05-04"), none))
    expect mail_to("ann", since)[1..3] == ["Fri, Apr 2, 2027", "Mon, Apr 5, 2027"]
    expect mails_to("ann", since).size == 1
    expect mail_to("bo", since).is_empty() and mail_to("cy", since).is_empty()
  })
}

test "a closure in the next week is mailed to every household in the swap, whatever it has answered" {
  (first, last, to_all) = each<(Date, Date?, Bool)>(
    (on("2027-03-02"), none, true),
    (on("2027-03-08"), none, true),
    (on("2027-03-08"), some(on("2027-03-10")), true),
    (on("2027-03-09"), none, false),
  )
  play(() => {
    Street { admin, bo, .. } = open_street()
    _ = (applicant("Eve", 1), family(admin, "Flo", 1, []))
    remove_household(admin, "Flo")
    admin.send(Server.closures.add("Holiday", on("2028-05-01"), none))
    bo.answer(on("2028-05-01"), :other_plans)
    since = quiet_moment()
    admin.send(Server.closures.add("Snow", first, last))
    expect mail_counts(["ann", "bo", "cy", "di", "eve", "flo"], since)
      == if to_all { [1, 1, 1, 1, 0, 0] } else { [0, 1, 0, 0, 0, 0] }
  })
}

type Hours = Int where 0 <= it < 7 * 24
type DaysAhead = Int where 0 <= it <= 10
type MoreDays = Int where 0 <= it <= 3

test "each household hears once of a closure within a week, at whatever hour it's listed" (
  hours: Hours,
  ahead: DaysAhead,
  more: MoreDays,
) {
  set_time_limit(5m)
  play(() => {
    admin = set_up_school(chicago)
    admin.send(Server.closures.add("Holiday", on("2028-05-01"), none))
    _ = (family(admin, "Ann", 1, []), family(admin, "Bo", 1, [:other_plans]))
    wait_until("2027-03-02T00:30")
    wait(1h * hours)
    today = 2 + hours / 24
    days =
      List.filled_by(more + 1, i => Date.of(2027, 3, today + ahead + i) else panic("it's in March"))

    // A break is listed without its weekends.
    listed = days.filter(day => more == 0 or day.weekday() <= 5)
    first = listed.first() else return
    since = quiet_moment()
    admin.send(Server.closures.add("Snow", days[0], days.last()))
    for (name, is_told) in [("ann", first.day - today <= 7), ("bo", true)] {
      told = mail_to(name, since).filter(line => line.ends_with(", 2027"))
      expect told == if is_told { listed.map(dates.full) } else { [] }
      expect subjects_to(name, since).size <= 1
    }
  })
}
