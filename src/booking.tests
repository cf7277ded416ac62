// Households and an organizer take random steps through the real server. After each, the brief's
// rules are checked against what the households are shown, with none of the server's own checks.
import calls { CallError, Edit, Seen }
import server/scenarios { TestClient, wait }
import ./closures
import ./days
import ./households { entry_of, Profile }
import ./main { play }
import ./matches
import ./own_swaps { OwnSwap }
import ./roster
import ./rows { Answer, HouseholdName }
import ./swaps
import ./swaps { family, Family, mar_5, mar_12, mar_19, open_school, Terms }

type Who = Int where 0 <= it <= 3
type Nth = Int where 0 <= it <= 2
type Few = Int where 1 <= it <= 3

type Step =
  | propose(Who, Nth)
  | swap(Who, Nth)
  | accept(Who)
  | cancel(Who)
  | offer(Who, Nth, Few)
  | need(Who, Nth)
  | count_children(Who, Few)
  | reopen_and_close(Nth)
  | remove_and_readmit(Who)
  | wait_four_days

const names: List<HouseholdName> = ["Ann", "Bo", "Cy", "Di"]
const closure_days = [mar_5, mar_12, mar_19]

test "the brief's rules hold whatever people do" (steps: [Step; 12]) with scenarios {
  set_time_limit(5m)
  play(() => {
    admin = open_school()
    families = [
      family(admin, names[0], 2, [:can_host(3), :needs_cover, :needs_cover]),
      family(admin, names[1], 1, [:needs_cover, :can_host(3), :needs_cover]),
      family(admin, names[2], 2, [:needs_cover, :can_host(2), :can_host(4)]),
      family(admin, names[3], 1, [:needs_cover, :needs_cover, :can_host(2)]),
    ]
    for step in steps {
      // A refusal is fine, but a broken rule or a panic would come back as another kind of error.
      take_step(admin, families, step) catch error { expect error.kind is :invalid | :forbidden }
      for it in families { check_household(it) }
    }
  })
}

fn swaps_of(it: Family) -> List<OwnSwap> { it.client.send(Server.own_swaps.list()) }

fn profile_of(it: Family) -> Profile {
  it.client.send(Server.households.mine())?.profile else panic("they have a household")
}

fn take_step(admin: TestClient, families: [Family], step: Step) fails CallError {
  match step {
    :propose(who, nth) => _ = propose_match(families[who], nth)
    :swap(who, nth) => {
      (partner_id, id) = propose_match(families[who], nth) else return
      for partner in families {
        if partner.id == partner_id { expect swaps.refusal(() => partner.accept(id)) == "" }
      }
    }
    :accept(who) => {
      waiting = swaps_of(families[who]).filter(it => it.stage is :ours_to_answer)
      if waiting.first() is some(it) {
        expect swaps.refusal(() => families[who].accept(it.id)) == ""
      }
    }
    :cancel(who) => {
      agreed = swaps_of(families[who]).filter(it => it.stage is :agreed(_))
      if agreed.first() is some(it) { families[who].cancel(it.id) }
    }
    :offer(who, nth, places) => families[who].answer(closure_days[nth], :can_host(places))
    :need(who, nth) => families[who].answer(closure_days[nth], :needs_cover)
    :count_children(who, children) => {
      was = profile_of(families[who])
      _ = families[who].client.send(Server.households.update(Edit.of(was, Profile {
        ..was,
        children,
      })))
    }
    :reopen_and_close(nth) => {
      admin.send(Server.closures.remove(closure_days[nth]))
      admin.send(Server.closures.add("Snow", closure_days[nth], none))
    }
    :remove_and_readmit(who) => {
      admin.send(Server.roster.remove(Seen.of(entry_of(admin, names[who]))))
      admin.send(Server.roster.admit(Seen.of(entry_of(admin, names[who]))))
    }
    :wait_four_days => wait(96h)
  }
}

// Returns the ids of the partner and of the proposal, if there's a match to propose.
fn propose_match(us: Family, nth: Nth) -> (Text, Text)? {
  found = us.client.send(Server.matches.list(none))
  options = found.days.flat_map(unsolved => unsolved.offers.map(offer => Terms {
    partner_id: offer.partner_id,
    they_host: unsolved.day,
    we_host: offer.return_days[0].day,
    our_children: found.our_children,
    their_children: offer.children,
  }))

  if options.is_empty() { return none }
  terms = options[nth % options.size]
  (terms.partner_id, us.client.send(Server.swaps.propose(terms, "")))
}

fn check_household(us: Family) {
  children = profile_of(us).children
  agreed = swaps_of(us).filter(it => it.stage is :agreed(_))
  for own in us.client.send(Server.days.mine()) {
    away = agreed.filter(it => it.they_host.day == own.day)
    expect away.size <= 1 and own.host == away.first()?.partner
    expect away.all(it => it.they_host.children == children)

    coming = agreed.filter(it => it.we_host.day == own.day).sum(it => it.we_host.children)
    offered = if own.answer is some(:can_host(places)) { places } else { 0 }
    expect coming <= offered and coming == own.guests.sum(guest => guest.children)
  }
}
