// Households and organizers take random steps through the real server. It has to allow just those
// that a plain school does. After each, what the households are shown is checked against the
// brief's rules, against each other, and against the plain school, with none of the server's own
// checks.
import calls { CallError }
import time { Date }
import server/scenarios { TestClient, wait }
import ./account
import ./adults
import ./balances
import ./closures
import ./contacts
import ./days
import ./hosting { Instead }
import ./main { play }
import ./matches
import ./own_swaps { OwnSwap }
import ./plain_school { Deal, Fate, Home, PlainSchool, Stay }
import ./rows { Answer, Children, HouseholdName }
import ./scenes {
  admit_household, Family, family, let_off_a_day, mar_5, mar_12, mar_19, open_school, partner_of,
  profile_of, promote, remove_household, set_account_disabled, set_zone, signed_in,
}
import ./swaps
import ./swaps { Terms }

with scenarios

type Who = Int where 0 <= it <= 3
type Nth = Int where 0 <= it <= 2
type Few = Int where 1 <= it <= 3

// Bo is an organizer as well as a parent.
type Organizer = admin | bo

// Steps start at 10:30 UTC, when the first three have different dates, and the last hasn't reached
// 9:00 am.
table Zone | title: Str           | hours_ahead: Int {
  utc      | "UTC"                | 0
  west     | "Pacific/Pago_Pago"  | -11
  east     | "Pacific/Kiritimati" | 14
  early    | "America/Noronha"    | -2
}

// Where a step is about a proposal or a swap, Nth picks one of the school's.
type Step =
  | propose(Who, Nth)
  | swap(Who, Nth)
  | ask(Who, host: Who, Nth)
  | single_day(Who, host: Who, Nth)
  | accept(Nth)
  | decline(Nth)
  | withdraw(Nth)
  | cancel(Nth, by_proposer: Bool)
  | cant_host(Nth, by_proposer: Bool, needs_cover: Bool)
  | book_again(Nth, return_day: Nth, by_host: Bool)
  | let_off(Who)
  | offer(Who, Nth, Few)
  | need(Who, Nth)
  | count_children(Who, Few)
  | take_adult_out(Who)
  | disable_adult(Who, Organizer)
  | reopen_and_close(Nth, Organizer)
  | remove_and_readmit(Who, Organizer)
  | change_zone(Zone)
  | wait(Few)
  | linger(Few)

// The swaps that are agreed first, since most steps are only of interest when there are some.
type Opening = List<(Who, Nth)> where it.size <= 3

const names: List<HouseholdName> = ["Ann", "Bo", "Cy", "Di"]
const ann = 0
const bo = 1
const cy = 2
const closure_days = [mar_5, mar_12, mar_19]

// A wait goes on by a few of these days of March, which are each closure and the day after it.
const stops = [5, 6, 12, 13, 19, 20]

test "the brief's rules hold whatever people do" (opening: Opening, steps: [Step; 16]) {
  set_time_limit(5m)
  play(() => {
    var world = World.new()
    for (who, nth) in opening { world.take(:swap(who, nth)) }
    for step in steps { world.take(step) }
  })
}

// Random steps seldom land on these days in these orders.
test "the rules hold on the edges of a swap's days" {
  // Bo and Ann agree that she hosts on March 5, and he on March 12.
  agreeing = Step.swap(bo, 0)
  stories: List<List<Step>> = [
    [agreeing, :wait(3), :take_adult_out(bo), :wait(1), :take_adult_out(bo)],
    [agreeing, :wait(2), :count_children(bo, 3), :change_zone(:west), :cancel(0, true)],
    [agreeing, :wait(3), :remove_and_readmit(bo, :bo), :remove_and_readmit(bo, :admin)],
    [agreeing, :ask(cy, ann, 0), :wait(1), :cant_host(0, false, true), :offer(ann, 0, 2)],
    [agreeing, :wait(2), :cant_host(0, false, false), :wait(1), :cant_host(0, true, false)],
    [
      agreeing,
      :single_day(cy, ann, 0),
      :cant_host(0, false, true),
      :cancel(0, false),
      :cant_host(0, false, true),
    ],
    [agreeing, :disable_adult(ann, :bo), :wait(2), :take_adult_out(ann)],
    [
      agreeing,
      :take_adult_out(ann),
      :wait(2),
      :disable_adult(ann, :bo),
      :disable_adult(ann, :admin),
    ],
    [:propose(bo, 0), :wait(2), :change_zone(:west), :accept(0)],
    [:propose(bo, 0), :wait(1), :change_zone(:early), :accept(0)],
    [:change_zone(:early), :propose(bo, 0), :wait(1), :linger(1), :linger(1), :accept(0)],
    [:wait(1), :propose(bo, 0), :linger(2), :change_zone(:early), :linger(1), :accept(0)],
    [:change_zone(:west), :wait(1), :propose(bo, 0), :linger(1), :linger(1), :accept(0)],
  ]
  story = stories[each(0..stories.size)]
  play(() => {
    var world = World.new()
    for step in story { world.take(step) }
    first = world.plain.deals[0]
    expect first.at_partner.day == 5 and first.at_proposer?.day == 12
  })
}

// Random steps seldom reach the limit of two, so this takes Ann there. She needs every day, and has
// March 5 booked at Bo's and March 12 at Cy's.
fn World.at_the_limit() -> World {
  var world = World.new()
  answers: List<Step> = [:need(ann, 0), :offer(bo, 0, 3), :offer(cy, 0, 3), :offer(bo, 2, 3)]
  requests: List<Step> = [:single_day(ann, bo, 0), :ask(ann, cy, 2), :single_day(ann, cy, 1)]
  for step in answers + requests { world.take(step) }
  expect world.plain.deals.map(it => it.fate) == [:agreed, :lapsed, :agreed]
  world
}

test "the rules hold whatever people do once a day is owed" (steps: [Step; 10]) {
  set_time_limit(5m)
  play(() => {
    var world = World.at_the_limit()
    world.take(:wait(2))
    for step in steps { world.take(step) }
  })
}

test "the rules hold at the limit of two" {
  stories: List<List<Step>> = [
    [:ask(ann, cy, 2), :cancel(0, true), :single_day(ann, bo, 2)],
    [:wait(1), :cancel(0, true), :ask(ann, bo, 0), :let_off(bo), :ask(ann, bo, 2), :accept(0)],
    [:wait(1), :cancel(0, false), :ask(ann, bo, 2), :single_day(ann, cy, 0)],
    [:book_again(0, 0, false), :book_again(1, 0, false), :wait(2), :ask(ann, cy, 2)],
    [:wait(2), :take_adult_out(bo), :single_day(ann, cy, 2), :let_off(cy)],
    [:wait(3), :remove_and_readmit(ann, :bo), :wait(1), :ask(ann, cy, 2), :accept(0)],
  ]
  story = stories[each(0..stories.size)]
  play(() => {
    var world = World.at_the_limit()
    for step in story { world.take(step) }
  })
}

test "the rules hold whatever people do once a day has been booked again" (
  return_day: Nth,
  by_host: Bool,
  steps: [Step; 8],
) {
  set_time_limit(5m)
  play(() => {
    var world = World.new()
    opening: List<Step> = [:offer(bo, 2, 3), :swap(bo, 0), :book_again(0, return_day, by_host)]
    for step in opening { world.take(step) }
    expect world.plain.deals.map(it => it.fate) == [:canceled(by: bo), :agreed]
    for step in steps { world.take(step) }
  })
}

// `second_adults` has those who haven't yet taken their household over, or been disabled.
data World {
  admin: TestClient,
  families: List<Family>,
  second_adults: Map<Int, Family>,
  plain: PlainSchool,
  zone: Zone = :utc,
}

fn World.new() -> World {
  starts: List<(Few, List<Answer>)> = [
    (2, [:can_host(3), :needs_cover, :needs_cover]),
    (1, [:needs_cover, :can_host(3), :needs_cover]),
    (2, [:needs_cover, :can_host(2), :can_host(4)]),
    (1, [:needs_cover, :needs_cover, :can_host(2)]),
  ]
  var world = World {
    admin: open_school(),
    families: [],
    second_adults: Map(),
    plain: PlainSchool { today: 1, minute: 10 * 60 + 30, homes: [] },
  }

  for who, (children, answers) in starts {
    it = family(world.admin, names[who], children, answers)
    it.add_contact(contacts.Details { phone: "555-010{who}" })
    if who % 2 == 0 { world.second_adults[who] = partner_of(it, "second-{who}") }
    world.families.push(it)
    world.plain.homes.push(Home {
      children,
      answers: Map.of([0, 1, 2], i => (Int(closure_days[i].day), answers[i])),
      adults: if who % 2 == 0 { 2 } else { 1 },
    })
  }

  promote(world.admin, "bo")
  wait(90m)
  world
}

// ## Taking a step

// A refusal is fine, but a broken rule or a panic would come back as another kind of error.
fn works(call: fn() fails CallError) -> Bool {
  call() catch error {
    expect error.kind is :invalid | :forbidden
    return false
  }

  true
}

fn World.take(edit self, step: Step) {
  @try_step(step)
  @plain.close_impossible_proposals()
  @check()
}

fn World.try_step(edit self, step: Step) {
  match step {
    :propose(who, nth) => _ = @propose_match(who, nth)
    :swap(who, nth) => if @propose_match(who, nth) { @settle(@plain.deals.size - 1, :agreed) }
    :ask(who, host, nth) => _ = @ask(who, host, nth)
    :single_day(who, host, nth) => if @ask(who, host, nth) {
      @settle(@plain.deals.size - 1, :agreed)
    }
    :accept(nth) => @settle(@pick(:open, nth) else return, :agreed)
    :decline(nth) => @settle(@pick(:open, nth) else return, :declined)
    :withdraw(nth) => @settle(@pick(:open, nth) else return, :withdrawn)
    :cancel(nth, by_proposer) => {
      index = @pick(:agreed, nth) else return
      Deal { id, at_partner, .. } = @plain.deals[index]
      who = if by_proposer { at_partner.guest } else { at_partner.host }
      expect works(() => @families[who].cancel(id)) == @plain.cancel(index, who)
    }
    :cant_host(nth, by_proposer, needs_cover) => {
      index = @pick(:agreed, nth) else return
      Deal { id, at_partner, .. } = @plain.deals[index]
      who = if by_proposer { at_partner.guest } else { at_partner.host }
      (instead, answer) = if needs_cover {
        (Instead.needs_cover, Answer.needs_cover)
      } else {
        (Instead.other_plans, Answer.other_plans)
      }

      expect works(() => @families[who].cancel(id, instead: instead))
        == @plain.cancel_and_answer(index, who, answer)
    }
    :book_again(nth, return_day, by_host) =>
      @book_again(@pick(:agreed, nth) else return, closure_days[return_day], by_host)
    :let_off(who) => {
      debtor = [0, 1, 2, 3].max_by(it => @plain.owes(it, who)) else panic("there are four")
      expect works(() => let_off_a_day(@families[who].client, @families[debtor]))
        == @plain.let_off(who, debtor)
    }
    :offer(who, nth, places) => @answer(who, nth, :can_host(places))
    :need(who, nth) => @answer(who, nth, :needs_cover)
    :count_children(who, children) => {
      if profile_of(@families[who].client) is none { return }
      expect works(() => _ = @families[who].with_children(children))
        == @plain.count_children(who, children)
    }
    :take_adult_out(who) => @take_adult_out(who)
    :disable_adult(who, organizer) => @disable_adult(who, organizer)
    :reopen_and_close(nth, organizer) => {
      ((client, own), day) = (@organizer(organizer), closure_days[nth])
      is_removed = works(() => client.send(Server.closures.remove(day)))
      expect is_removed == @plain.reopen_and_close(day.day, by: own)
      if is_removed { client.send(Server.closures.add("Snow", day, none)) }
    }
    :remove_and_readmit(who, organizer) => {
      if not @plain.homes[who].is_in { return }
      (client, own) = @organizer(organizer)
      is_removed = works(() => remove_household(client, names[who]))
      expect is_removed == @plain.remove_and_readmit(who, by: own)
      if is_removed { admit_household(client, names[who]) }
    }
    :change_zone(zone) => {
      is_changed = works(() => set_zone(@admin, zone.title))
      expect is_changed == @plain.move_clock(zone.hours_ahead - @zone.hours_ahead)
      if is_changed { @zone = zone }
    }
    :wait(count) => {
      ahead = stops.filter(day => day > @plain.today)
      day = ahead.get(count - 1) else ahead.last() else return
      @pass_time(24 * 60 * (day - @plain.today))
    }
    // The calls take a few seconds, so this stays clear of the very minute of a deadline.
    :linger(count) => @pass_time(25 * count)
  }
}

fn World.pass_time(edit self, minutes: Int) {
  wait(1m * minutes)
  @plain.wait(minutes)
}

// Returns their client, and their own household.
fn World.organizer(self, organizer: Organizer) -> (TestClient, Int?) {
  if organizer is :bo { (@families[bo].client, some(bo)) } else { (@admin, none) }
}

fn World.pick(self, fate: Fate, nth: Nth) -> Int? {
  found = List.filled_by(@plain.deals.size, i => i).filter(i => @plain.deals[i].fate == fate)
  if found.is_empty() { none } else { found[nth % found.size] }
}

fn World.answer(edit self, who: Who, nth: Nth, answer: Answer) {
  day = closure_days[nth]
  expect works(() => @families[who].answer(day, answer)) == @plain.answer(who, day.day, answer)
}

// Returns whether a proposal was made.
fn World.propose_match(edit self, who: Who, nth: Nth) -> Bool {
  if not @plain.homes[who].is_in { return false }
  found = @families[who].client.send(Server.matches.list(none))
  options = found.days.flat_map(unsolved => unsolved.offers.map(offer => Terms {
    partner_id: offer.partner_id,
    they_host: unsolved.day,
    we_host: offer.return_days[0].day,
    our_children: found.our_children,
    their_children: offer.household.value.children,
  }))

  if options.is_empty() { return false }
  @propose(who, options[nth % options.size])
}

// Asks the first household from `host` on that's offering to host that day, or else `host`.
fn World.ask(edit self, who: Who, host: Who, nth: Nth) -> Bool {
  day = closure_days[nth]
  others = List.filled_by(4, i => (host + i) % 4).filter(it => it != who)
  them = others.first_where(it => @plain.homes[it].answers.get(day.day) is some(:can_host(_)))
    else others[0]
  @propose(who, Terms {
    partner_id: @families[them].id,
    they_host: day,
    we_host: none,
    our_children: Children(@plain.homes[who].children),
    their_children: Children(@plain.homes[them].children),
  })
}

// Waits for the deal's next day, when its guest cancels and books the same host again. That's a
// single day if `return_day` is the same day, and otherwise a swap that either of them proposes.
fn World.book_again(edit self, index: Int, return_day: Date, by_host: Bool) {
  deal = copy @plain.deals[index]
  Stay { day, host, guest, .. } = deal.stays().first_where(it => it.day >= @plain.today) else return
  @pass_time(24 * 60 * (day - @plain.today))
  @families[guest].cancel(deal.id)
  expect @plain.cancel(index, guest)
  @plain.close_impossible_proposals()

  again = closure_days.first_where(it => it.day == day) else panic("that's no closure")
  (who, them, they_host, we_host) = if by_host and return_day != again {
    (host, guest, return_day, again)
  } else {
    (guest, host, again, return_day)
  }

  terms = Terms {
    partner_id: @families[them].id,
    they_host,
    we_host: if we_host == they_host { none } else { we_host },
    our_children: Children(@plain.homes[who].children),
    their_children: Children(@plain.homes[them].children),
  }

  if @propose(who, terms) { @settle(@plain.deals.size - 1, :agreed) }
}

fn World.propose(edit self, who: Who, terms: Terms) -> Bool {
  them = @families.find_where(it => it.id == terms.partner_id) else panic("that's no household")
  var id = ""
  is_made = works(() => {
    id = @families[who].client.send(Server.swaps.propose(terms, ""))
  })

  expect is_made == @plain.propose(Deal {
    id,
    at_proposer: terms.we_host.map(day => Stay {
      day: day.day,
      host: who,
      guest: them,
      children: terms.their_children,
    }),
    at_partner: Stay {
      day: terms.they_host.day,
      host: them,
      guest: who,
      children: terms.our_children,
    },
  })

  is_made
}

// An open proposal can always be accepted, declined or withdrawn.
fn World.settle(edit self, index: Int, fate: Fate) {
  Deal { id, at_partner, .. } = @plain.deals[index]
  match fate {
    :agreed => @families[at_partner.host].accept(id)
    :declined => @families[at_partner.host].decline(id)
    else => @families[at_partner.guest].withdraw(id)
  }

  @plain.deals[index].fate = fate
}

// A second adult removes the first. An only adult leaves.
fn World.take_adult_out(edit self, who: Who) {
  if not @plain.homes[who].is_in { return }
  going = copy @families[who].client
  id = going.send(Server.adults.list()).joined.first_where(it => it.is_me)?.id
    else panic("not listed")
  if @second_adults.swap_remove(who) is some(second) { @families[who] = second }
  is_out = works(() => @families[who].client.send(Server.adults.remove(id)))
  expect is_out == @plain.take_adult_out(who)
  expect works(() => _ = going.send(Server.own_swaps.list())) != is_out
}

// A second adult stays disabled. The last is enabled again, and their household is let back in.
fn World.disable_adult(edit self, who: Who, organizer: Organizer) {
  if not @plain.homes[who].is_in { return }
  (client, own) = @organizer(organizer)
  second = @second_adults.swap_remove(who)
  name = (second else @families[who]).client.send(Server.account.my_name())
  is_disabled = works(() => set_account_disabled(client, name))
  expect is_disabled == @plain.disable_adult(who, by: own)
  if not is_disabled or second is not none { return }

  expect not works(() => admit_household(client, names[who]))
  set_account_disabled(client, name, is_disabled: false)
  @families[who].client = signed_in(name)
  expect not works(() => _ = @families[who].swaps())
  admit_household(client, names[who])
}

// ## What the households are shown

fn World.check(self) {
  totals = @admin.send(Server.balances.totals())
  for who, it in @families {
    days = List.filled_by(4, them => @plain.owes(who, them))
    shown = totals.first_where(own => own.id == it.id)
    expect (shown?.owing else 0) == days.filter(count => count > 0).sum()
    expect (shown?.owed else 0) == -days.filter(count => count < 0).sum()
  }

  var first_views = Map<Text, OwnSwap>()
  for who, it in @families {
    if not @plain.homes[who].is_in { continue }
    shown = it.swaps()
    check_days(it, profile_of(it.client)?.children else panic("they have a household"), shown)
    @check_balances(who)
    for own in it.client.send(Server.days.mine()) {
      expect own.answer == @plain.homes[who].answers.get(own.day.day)
    }

    for unsolved in it.client.send(Server.matches.list(none)).days {
      hosts = @plain.hosts(who, unsolved.day.day)
      expect unsolved.hosts.map(host => host.household.value.name)
        == hosts.map(host => Text(names[host]))
    }

    deals = @plain.deals.filter(deal => deal.has(who)).reversed()
    expect shown.map(own => own.id) == deals.map(deal => deal.id)
    for i, own in shown {
      @check_view(who, own, deals[i])
      @check_hosting_day(who, own)
      if first_views.get(own.id) is some(theirs) { check_mirrored(own, theirs) }
      first_views[own.id] = own
    }
  }
}

fn World.check_balances(self, who: Int) {
  shown = @families[who].client.send(Server.balances.list())
  expect shown.all(
    it => it.days != 0 and it.days == it.sources.sum(day => if day.is_ours { 1 } else { -1 })
  )
  for them, other in @families {
    (balance, days) = (shown.first_where(it => it.id == other.id), @plain.owes(them, who))
    expect (balance?.days else 0) == days
    unsolved = (balance?.unsolved else []).map(day => Int(day.day))
    expect unsolved == if days < 0 { @plain.unsolved(them) } else { [] }
  }
}

fn check_days(us: Family, children: Int, shown: [OwnSwap]) {
  agreed = shown.filter(it => it.stage is :agreed(_))
  for own in us.client.send(Server.days.mine()) {
    away = agreed.filter(it => it.they_host?.day == own.day)
    expect away.size <= 1 and own.host == away.first()?.partner
    expect away.all(it => it.they_host?.children == children)

    coming =
      agreed.filter_map(it => it.we_host).filter(it => it.day == own.day).sum(it => it.children)
    offered = if own.answer is some(:can_host(places)) { places } else { 0 }
    expect coming <= offered and coming == own.guests.sum(guest => guest.children)
  }
}

// Two households' views of one swap have to tell the same story, each from its own side.
fn check_mirrored(ours: OwnSwap, theirs: OwnSwap) {
  expect ours.we_host == theirs.they_host and ours.they_host == theirs.we_host
  expect (ours.contact is none) == (theirs.contact is none)
  expect match (ours.stage, theirs.stage) {
    (:ours_to_answer, :theirs_to_answer) | (:theirs_to_answer, :ours_to_answer) => true
    (:agreed(_), :agreed(_)) | (:done, :done) => true
    (:ended(why), :ended(their_why)) => their_why == from_the_other_side(why)
    else => false
  }
}

fn from_the_other_side(words: Str) -> Text {
  if words.strip_prefix("You") is some(rest) { return "They{rest}" }
  if words.strip_prefix("They") is some(rest) { "You{rest}" } else { words }
}

fn World.check_view(self, who: Int, own: OwnSwap, deal: Deal) {
  we_proposed = deal.at_partner.guest == who
  them = if we_proposed { deal.at_partner.host } else { deal.at_partner.guest }
  expect own.partner == names[them]
  for (leg, host) in [(own.we_host, who), (own.they_host, them)] {
    stay = deal.stays().first_where(it => it.host == host)
    expect leg.map(it => (Int(it.day.day), it.children)) == stay.map(it => (it.day, it.children))
    expect (leg?.is_given == true) == deal.given_by(@plain.today).any(it => it.host == host)
  }

  is_on = deal.is_on(@plain.today)
  expect own.contact?.phone == if is_on { some("555-010{them}") } else { none }
  expect match deal.fate {
    :open => own.stage == if we_proposed { :theirs_to_answer } else { :ours_to_answer }
    :agreed if is_on => own.stage is :agreed(told)
      and (told.given.map(day => Int(day.day)), told.balance) == @if_canceled(deal, who, them)
    :agreed => own.stage is :done
    :declined => own.stage == :ended(if we_proposed { "They declined" } else { "You declined" })
    :withdrawn => own.stage == :ended(if we_proposed { "You withdrew" } else { "They withdrew" })
    :canceled(by) => own.stage == :ended(if by == who { "You canceled" } else { "They canceled" })
    :lapsed => own.stage == :ended("No longer possible")
    :school_open => own.stage == :ended("Canceled, as school is open")
    :removed => own.stage == :ended("Canceled, as a household left")
  }
}

fn World.check_hosting_day(self, who: Int, own: OwnSwap) {
  index = @plain.deals.find_where(it => it.id == own.id) else panic("that's no deal")
  stay = @plain.stay_asked_about(index, who)
  expect own.hosting_day.map(it => Int(it.day.day)) == stay?.day
  (some(shown), some(hosted)) = (own.hosting_day, stay) else return
  waiting = @plain.waiting_on(who, hosted.day)
  expect shown.waiting.requests == waiting.count(it => it.at_proposer is none)
  expect shown.waiting.proposals == waiting.size - shown.waiting.requests
  expect shown.other_children == @plain.guests(who, hosted.day) - hosted.children
}

// Returns the days that would have been given if `who` canceled now, and what they'd be owed.
fn World.if_canceled(self, deal: Deal, who: Int, them: Int) -> (List<Int>, Int) {
  var plain = copy @plain
  index = plain.deals.find_where(it => it.id == deal.id) else panic("that's no deal")
  expect plain.cancel(index, who)
  (plain.deals[index].given.map(it => it.day), plain.owes(them, who))
}
