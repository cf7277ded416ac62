// Who is shown what of the days owed.
import test_tabs { css }
import server/scenarios
import ./adults { adult_id }
import ./debts { agree_the_swap }
import ./households { remove_household }
import ./main { play }
import ./single_days { open_street, Street }
import ./swaps { mar_5, mar_12, mar_19, mar_26, wait_until }

with scenarios

test "Home and Swaps show each balance, what it came from, and the days of a household that's owed"
    with test_tabs {
  play(() => {
    Street { ann, bo, cy, di, .. } = open_street()
    id = agree_the_swap(ann, bo)
    bo.accept(cy.ask(bo, mar_12))
    wait_until("2027-03-12T07:00")
    bo.cancel(id)
    screen = each("/", "/swaps")
    tab = bo.client.open_tab(screen)
    expect tab.texts(css(".amount")) == ["You owe Ann 1 day"]
    expect tab.texts(css(".their-needs a"))
      == ["Fri, Mar 12, 2027", "Fri, Mar 19, 2027", "Fri, Mar 26, 2027"]
    tab.close()

    di.accept(ann.ask(di, mar_26))
    wait_until("2027-03-13T07:00")
    bos = bo.client.open_tab(screen)
    expect bos.texts(css(".amount, .sources li, .their-needs a")) == [
      "You owe Ann 1 day",
      "Fri, Mar 5, 2027 · They gave you the first day of a swap that was canceled",
      "Fri, Mar 19, 2027",
      "Cy owes you 1 day",
      "Fri, Mar 12, 2027 · You gave them a single day",
    ]
    expect ann.client.open_tab(screen).texts(css(".amount, .their-needs")) == ["Bo owes you 1 day"]
    expect not di.client.open_tab(screen).is_visible("Days owed")
  })
}

test "a balance with a removed household is shown without its days" with test_tabs {
  play(() => {
    Street { admin, ann, cy, .. } = open_street()
    ann.accept(cy.ask(ann, mar_5))
    wait_until("2027-03-06T07:00")
    remove_household(admin, "Ann")
    expect cy.client.send(Server.balances.list())[0].unsolved.is_empty()
    expect cy.client.open_tab("/").texts(css(".details > :is(b, p)"))
      == ["You owe Ann 1 day", "They're no longer in the swap."]
  })
}

test "an organizer sees each household's totals, which don't offset, even once it has left"
    with test_tabs {
  play(() => {
    Street { admin, ann, bo, cy, .. } = open_street()
    ann.accept(bo.ask(ann, mar_5))
    for day in [mar_12, mar_19] { bo.accept(cy.ask(bo, day)) }
    wait_until("2027-03-20T07:00")
    expect cy.client.send(Server.balances.totals()) fails e and e.kind is :forbidden
    if each(false, true) {
      cy.client.send(Server.adults.remove(adult_id(cy.client, "cy")))
    }

    // The rows are Ann, Bo, Cy and Di.
    tab = admin.open_tab("/organize/households")
    expect tab.texts(css("td.days-owing")) == ["0", "1", "2", "0"]
    expect tab.texts(css("td.days-owed")) == ["1", "2", "0", "0"]
  })
}
