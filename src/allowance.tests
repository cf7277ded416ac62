// Each of these can be undone and done again, and each time it emails someone else.
import server/scenarios { checkpoint }
import ./adults
import ./households { Profile }
import ./inbox { mails_to }
import ./main { play }
import ./scenes {
  adult_id, ann_and_bo, joined, mar_5, mar_12, march, open_school, partner_of, refusal, skip_to,
}

with scenarios

test "a stranger can't flood the organizers by applying again and again" {
  play(() => {
    (mal, since) = (joined("mal"), checkpoint())
    applying = Server.households.create(Profile { name: "Mal", children: 1 })
    for _ in 0..5 {
      mal.send(applying)
      mal.send(Server.adults.remove(adult_id(mal, "mal")))
    }

    expect refusal(() => mal.send(applying))
      == "You can start up to 5 households a day. Try again tomorrow."
    skip_to(march(2))
    expect mails_to("admin", since).size == 5
    mal.send(applying)
  })
}

test "a household can't flood an address with invitations, whichever adult sends them" {
  play(() => {
    (ann, bo) = ann_and_bo(open_school())
    kim = partner_of(ann, "kim")
    inviting = Server.adults.invite("lou@example.com")
    for _ in 1..10 {
      ann.client.send(inviting)
      ann.client.send(Server.adults.withdraw("lou@example.com"))
    }

    expect refusal(() => kim.client.send(inviting))
      == "You can send up to 10 invitations a day. Try again tomorrow."
    bo.client.send(inviting)
    _ = ann.propose(bo)
  })
}

test "a household can't flood another with proposals, and can still answer and cancel" {
  play(() => {
    (ann, bo) = ann_and_bo(open_school())
    for _ in 0..100 { ann.withdraw(ann.propose(bo)) }
    expect refusal(() => _ = ann.propose(bo))
      == "You can make up to 100 proposals a day. Try again tomorrow."
    id = bo.propose(ann, we_host: mar_12, they_host: mar_5)
    ann.accept(id)
    ann.cancel(id)
    skip_to(march(2))
    _ = ann.propose(bo)
  })
}
