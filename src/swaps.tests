import tasks
import server/scenarios { anonymous, kill, start }
import ../share/dates { on }
import ./closures
import ./days
import ./households { Profile }
import ./main { play, play_with_old_data }
import ./roster
import ./rows { Answer, HouseholdName }
import ./scenes {
  Family, ann_and_bo, editing_profile, entry_of, family, mar_5, mar_12, mar_19, march, open_school,
  partner_of, refusal, remove_household, set_account_disabled, set_up_school, skip_to,
}

with scenarios

test "an agreed swap holds both households to both days" {
  play(() => {
    (ann, bo) = ann_and_bo(open_school())
    bo.accept(ann.propose(bo))
    expect refusal(() => ann.answer(mar_5, :needs_cover))
      == "You're hosting 1 child on Fri, Mar 5. Cancel a swap or a single day first."
    expect refusal(() => bo.answer(mar_12, :can_host(1)))
      == "You're hosting 2 children on Fri, Mar 12. Cancel a swap or a single day first."
    expect refusal(() => ann.answer(mar_12, :other_plans))
      == "You have a host on Fri, Mar 12. Cancel that swap or single day first."
    bo.answer(mar_12, :can_host(2))
  })
}

test "a proposal that can't work says why" {
  play(() => {
    admin = open_school()
    (ann, bo) = ann_and_bo(admin)
    trio = family(admin, "Cy", 3, [:needs_cover, :can_host(4), :other_plans])
    expect refusal(() => _ = ann.propose(trio))
      == "You don't have room for 3 children on Fri, Mar 5."
    expect refusal(() => _ = ann.propose(Family { ..trio, children: 2 }))
      == "They have a different number of children now."
    expect refusal(() => _ = ann.propose(bo, they_host: mar_19))
      == "They aren't offering to host on Fri, Mar 19."
    expect refusal(() => _ = ann.propose(trio, we_host: mar_19))
      == "They don't need cover on Fri, Mar 19."
    expect refusal(() => _ = ann.propose(bo, they_host: on("2027-03-26")))
      == "School is open on Fri, Mar 26."
    expect refusal(() => _ = ann.propose(bo, they_host: mar_5))
      == "A swap needs two different days."
    expect refusal(() => _ = ann.propose(ann)) == "You can't swap with yourselves."

    _ = ann.propose(bo)
    expect refusal(() => _ = ann.propose(bo)) == "You've already proposed this swap."
    expect refusal(() => _ = bo.propose(ann, we_host: mar_12, they_host: mar_5))
      .contains("only have to accept")
  })
}

test "only the other household answers a proposal, and only its proposer withdraws it" {
  play(() => {
    admin = open_school()
    ((ann, bo), cy) = (ann_and_bo(admin), family(admin, "Cy", 1, []))
    id = ann.propose(bo)
    expect ann.client.send(Server.swaps.accept(id)) fails e and e.kind is :forbidden
    expect bo.withdraw(id) fails e and e.kind is :forbidden
    for call in [Server.swaps.accept(id), Server.swaps.decline(id), Server.swaps.withdraw(id)] {
      expect cy.client.send(call) fails e and e.kind is :not_found
      expect anonymous().send(call) fails e and e.kind is :signed_out
    }

    ann.withdraw(id)
    expect refusal(() => bo.accept(id)) == "That proposal has been withdrawn."
  })
}

test "a proposal can't be accepted or made once its first day has passed" {
  play(() => {
    (ann, bo) = ann_and_bo(open_school())
    id = ann.propose(bo)
    skip_to(march(6))
    expect refusal(() => bo.accept(id)) == "That proposal has run out."
    expect refusal(() => _ = ann.propose(bo)) == "Fri, Mar 5 has already passed."
  })
}

test "a proposal that has stopped being possible doesn't come back" {
  play(() => {
    (ann, bo) = ann_and_bo(open_school())
    id = ann.propose(bo)
    ann.answer(mar_5, :other_plans)
    expect refusal(() => bo.accept(id)) == "They aren't offering to host on Fri, Mar 5."
    ann.answer(mar_5, :can_host(2))
    expect refusal(() => bo.accept(id)).contains("plans changed")
  })
}

test "no swap is made with a household that an older build left with nobody who can sign in" {
  play_with_old_data(() => {
    admin = open_school()
    (ann, bo) = ann_and_bo(admin)
    id = bo.propose(ann, we_host: mar_12, they_host: mar_5)
    bo.answer(mar_19, :can_host(2))
    _ = partner_of(bo, "kim")
    set_account_disabled(admin, "bo")
    kill()
    start(["SHUT_OUT=kim"])
    why = "Nobody in that household can sign in, so they wouldn't know. Please tell an organizer."
    expect refusal(() => ann.accept(id)) == why
    expect refusal(() => _ = ann.propose(bo, they_host: mar_19)) == why

    if each(true, false) {
      set_account_disabled(admin, "kim", is_disabled: false)
      _ = ann.propose(bo, they_host: mar_19)
      ann.accept(id)
    } else {
      remove_household(admin, "Bo")
      expect refusal(() => ann.accept(id)) == "That household isn't in the swap."
    }
  })
}

test "of two hosts who accept at once, only one gets the children" {
  play(() => {
    simulate(only: [], () => {
      admin = open_school()
      (ann, bo) = ann_and_bo(admin)
      hosts = [bo, family(admin, "Cy", 1, [:needs_cover, :can_host(2)])]
      ids = hosts.map(host => ann.propose(host))
      refusals = tasks.map_index(2, i => refusal(() => hosts[i].accept(ids[i])))
      expect refusals.sorted() == ["", "They already have a host on Fri, Mar 12."]
    })
  })
}

test "three pairs of siblings race for five places, and two pairs get in" {
  play(() => {
    simulate(only: [], () => {
      admin = open_school()
      admin.send(Server.closures.add("Snow", on("2027-03-26"), none))
      host = family(admin, "Ann", 1, [:can_host(5), :needs_cover, :needs_cover, :needs_cover])
      names: List<HouseholdName> = ["Bo", "Cy", "Di"]
      guests = names.map(name => family(admin, name, 2, [
        :needs_cover, :can_host(1), :can_host(1), :can_host(1),
      ]))
      return_days = [mar_12, mar_19, on("2027-03-26")]
      ids = List.filled_by(3, i => host.propose(guests[i], they_host: return_days[i]))
      refusals = tasks.map_index(3, i => refusal(() => guests[i].accept(ids[i])))
      expect refusals.sorted() == ["", "", "They don't have room for 2 children on Fri, Mar 5."]
    })
  })
}

test "a proposal is made once if it's sent again after a restart, and a swap outlives one" {
  play(() => {
    (ann, bo) = ann_and_bo(open_school())
    same_call = Family { ..ann, client: ann.client.with_header("idempotency-key", "k1") }
    id = same_call.propose(bo)
    kill()
    start([])
    expect same_call.propose(bo) == id
    bo.accept(id)
    kill()
    start([])
    bo.accept(id)
    expect refusal(() => bo.answer(mar_12, :can_host(1))).contains("hosting 2 children")
  })
}

test "a household can have 30 proposals waiting, and no more" {
  play(() => {
    admin = set_up_school()
    admin.send(Server.closures.add("Break", on("2027-03-08"), on("2027-03-23")))
    (hosting, needing) = (List.filled(6, Answer.can_host(1)), List.filled(6, Answer.needs_cover))
    (ann, bo) =
      (family(admin, "Ann", 1, hosting + needing), family(admin, "Bo", 1, needing + hosting))
    days = ann.client.send(Server.days.mine()).map(it => it.day)
    for i in 0..30 {
      _ = ann.propose(bo, we_host: days[i / 6], they_host: days[6 + i % 6])
    }

    expect refusal(() => _ = ann.propose(bo, we_host: days[5], they_host: days[6]))
      == "You have 30 proposals waiting. Withdraw one first."
  })
}

// ## Canceling

// A household can only say that it has other plans for a day on which nothing is booked.
fn Family.is_free_on(self, day: Date) -> Bool { refusal(() => @answer(day, :other_plans)) == "" }

fn is_all_free(ann: Family, bo: Family) -> Bool {
  [mar_5, mar_12].all(day => ann.is_free_on(day) and bo.is_free_on(day))
}

test "either household can cancel, which frees both days" {
  play(() => {
    admin = open_school()
    ((ann, bo), cy) = (ann_and_bo(admin), family(admin, "Cy", 1, []))
    id = ann.propose(bo)
    expect refusal(() => ann.cancel(id)).contains("hasn't been agreed")
    bo.accept(id)
    expect refusal(() => ann.withdraw(id)).contains("just been accepted")
    expect cy.cancel(id) fails e and e.kind is :not_found
    if each(true, false) { ann.cancel(id) } else { bo.cancel(id) }
    expect refusal(() => bo.accept(id)) == "That swap has already been canceled."
    expect is_all_free(ann, bo)
  })
}

test "either household can cancel a swap that has begun, but only until it's over" {
  play(() => {
    (ann, bo) = ann_and_bo(open_school())
    id = ann.propose(bo)
    bo.accept(id)
    today = each(mar_5, mar_12, march(13))
    skip_to(today)
    either = each(ann, bo)
    expect refusal(() => either.cancel(id))
      == if today == march(13) { "Both days have passed." } else { "" }
  })
}

test "removing a closure or a household cancels both days of its swaps" {
  play(() => {
    admin = open_school()
    (ann, bo) = ann_and_bo(admin)
    bo.accept(ann.propose(bo))
    if each(true, false) {
      admin.send(Server.closures.remove(mar_12))
      admin.send(Server.closures.add("Conferences", mar_12, none))
    } else {
      admin.send(Server.roster.remove(calls.Seen.of(entry_of(admin, "Bo"))))

      // The refusal is the same for a day that Bo isn't offering, so it gives none of their answers
      // away.
      for day in [mar_12, mar_19] {
        expect refusal(() => _ = ann.propose(bo, they_host: day))
          == "That household isn't in the swap."
      }
    }

    expect is_all_free(ann, bo)
  })
}

test "the number of children can't change while a host is expecting them" {
  play(() => {
    (ann, bo) = ann_and_bo(open_school())
    bo.accept(ann.propose(bo))
    growing = editing_profile(bo.client, it => { it.children = 2 })
    skip_to(mar_5)
    expect refusal(() => _ = bo.client.send(growing))
      .starts_with("Your hosts are expecting 1 child.")
    skip_to(march(6))
    expect bo.client.send(growing) == Profile { name: "Bo", children: 2 }
  })
}
