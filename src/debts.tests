// Who owes whom, as the days pass. "The swap" has Ann host on March 5, and Bo on March 12.
import server/scenarios
import ./balances
import ./main { play }
import ./single_days { open_street, Street }
import ./swaps { Family, mar_5, mar_12, mar_19, wait_until }

with scenarios

// Returns each balance that they're shown, with the days that the other household owes them.
pub fn owed_to(viewer: Family) -> List<(Text, Int)> {
  viewer.client.send(Server.balances.list()).map(it => (it.name, it.days))
}

pub fn agree_the_swap(ann: Family, bo: Family) -> Text {
  id = ann.propose(bo)
  bo.accept(id)
  id
}

test "a single day is owed once it has passed, and a swap that's kept counts nothing" {
  play(() => {
    Street { ann, bo, cy, di, .. } = open_street()
    bo.accept(cy.ask(bo, mar_12))
    _ = agree_the_swap(ann, bo)
    wait_until("2027-03-12T23:59")
    expect [ann, bo, cy, di].all(it => owed_to(it).is_empty())
    wait_until("2027-03-13T00:00")
    expect owed_to(cy) == [("Bo", -1)] and owed_to(bo) == [("Cy", 1)]
    expect owed_to(ann).is_empty() and owed_to(di).is_empty()
  })
}

test "a single day that's canceled is only owed if its guest canceled on the day" {
  (day, by_guest, is_owed) = each(("11", true, false), ("12", false, false), ("12", true, true))
  play(() => {
    Street { bo, cy, .. } = open_street()
    id = cy.ask(bo, mar_12)
    bo.accept(id)
    wait_until("2027-03-{day}T07:00")
    if by_guest { cy.cancel(id) } else { bo.cancel(id) }
    expect owed_to(bo) == if is_owed { [("Cy", 1)] } else { [] }
    wait_until("2027-03-13T12:00")
    expect owed_to(bo) == if is_owed { [("Cy", 1)] } else { [] }
  })
}

test "hosting pays a day back once it has passed, however many children came" {
  play(() => {
    Street { ann, cy, .. } = open_street()
    ann.accept(cy.ask(ann, mar_5))
    wait_until("2027-03-06T12:00")
    expect owed_to(cy) == [("Ann", -1)]
    cy.answer(mar_12, :can_host(2))
    cy.accept(ann.ask(cy, mar_12))
    wait_until("2027-03-12T23:59")
    expect owed_to(cy) == [("Ann", -1)]
    wait_until("2027-03-13T00:00")
    expect owed_to(cy).is_empty() and owed_to(ann).is_empty()
  })
}

test "a proposal that ends on or after its day counts nothing" {
  play(() => {
    Street { ann, bo, cy, .. } = open_street()
    (request, _) = (cy.ask(ann, mar_5), ann.propose(bo))
    wait_until("2027-03-05T07:00")
    cy.client.send(Server.swaps.withdraw(request))
    wait_until("2027-03-08T07:00")
    bo.answer(mar_19, :other_plans)
    expect owed_to(ann).is_empty()
  })
}
