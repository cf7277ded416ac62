// A slow, plain school, which booking.tests compares the server with. It's written from NOTES.md
// and README.md, and shares none of the server's code. A household is a number, and a day is a day
// of March.
import ./rows { Answer }

// `adults` counts those who can sign in.
pub data Home { children: Int, answers: Map<Int, Answer>, adults: Int, is_in: Bool = true }

// The guest's children go to the host.
pub data Stay { day: Int, host: Int, guest: Int, children: Int }

pub type Fate =
  | open
  | agreed
  | declined
  | withdrawn
  | lapsed
  | canceled(by: Int)
  | school_open
  | removed

// A single day has no stay at the proposer's. `age` is the minutes since it was proposed, and
// `given` has the stays that had been given when it was canceled.
pub data Deal {
  id: Text,
  at_proposer: Stay?,
  at_partner: Stay,
  fate: Fate = :open,
  given: List<Stay> = [],
  age: Int = 0,
}

// `minute` is how far the school's clock is past midnight, and `let_offs` has who let off whom.
pub data PlainSchool {
  today: Int,
  minute: Int,
  homes: List<Home>,
  deals: List<Deal> = [],
  let_offs: List<(Int, Int)> = [],
}

const minutes_a_day = 24 * 60

fn PlainSchool.clock(self) -> Int { @today * minutes_a_day + @minute }

fn PlainSchool.set_clock(edit self, minutes: Int) {
  @today = minutes / minutes_a_day
  @minute = minutes % minutes_a_day
}

fn PlainSchool.runs_out_at(self, deal: Deal) -> Int {
  first_day = deal.stays()[0].day * minutes_a_day
  made = @clock() - deal.age
  min(max(first_day + 9 * 60, made + 60), first_day + minutes_a_day)
}

// The earlier is first.
pub fn Deal.stays(self) -> List<Stay> {
  [@at_proposer, some(@at_partner)].filter_map(it => it).sorted_by(it => it.day)
}

pub fn Deal.has(self, who: Int) -> Bool { who == @at_partner.host or who == @at_partner.guest }

// Whether it's agreed, and isn't over.
pub fn Deal.is_on(self, today: Int) -> Bool {
  @fate is :agreed and @stays().any(it => it.day >= today)
}

pub fn Deal.given_by(self, today: Int) -> List<Stay> {
  if @fate is :agreed { @stays().filter(it => it.day < today) } else { @given }
}

// `by` is the household that cancels, or the organizer's own. A day that's `given` stays so.
fn Deal.cancel(edit self, fate: Fate, by: Int?, today: Int, given: [Stay]) {
  @given = @stays().filter(it => {
    it.day < today or (it.day == today and by == it.guest) or it.is_among(given)
  })

  @fate = fate
}

// The number of children makes no difference.
fn Stay.is_among(self, stays: [Stay]) -> Bool {
  stays.any(it => (it.day, it.host, it.guest) == (@day, @host, @guest))
}

// Returns each host's days with each household once, apart from one whose return is still booked.
fn PlainSchool.given(self) -> List<Stay> {
  var given = List<Stay>()
  for stay in @deals.filter(it => not it.is_on(@today)).flat_map(it => it.given_by(@today)) {
    if not stay.is_among(given) { given.push(stay) }
  }

  given
}

// How many days `debtor` owes `creditor`.
pub fn PlainSchool.owes(self, debtor: Int, creditor: Int) -> Int {
  given = @given()
  given.count(it => it.guest == debtor and it.host == creditor)
    - given.count(it => it.guest == creditor and it.host == debtor)
    - @let_offs.count(it => it == (creditor, debtor))
    + @let_offs.count(it => it == (debtor, creditor))
}

pub fn PlainSchool.unsolved(self, who: Int) -> List<Int> {
  home = @homes[who]
  home.answers.keys().sorted().filter(day => {
    home.is_in
      and day >= @today
      and home.answers.get(day) == :needs_cover
      and not @has_host(who, day)
  })
}

fn PlainSchool.booked(self) -> List<Stay> {
  @deals.filter(it => it.fate is :agreed).flat_map(it => it.stays())
}

fn PlainSchool.has_host(self, who: Int, day: Int) -> Bool {
  @booked().any(it => it.guest == who and it.day == day)
}

pub fn PlainSchool.guests(self, who: Int, day: Int) -> Int {
  @booked().filter(it => it.host == who and it.day == day).sum(it => it.children)
}

fn places(answer: Answer?) -> Int {
  if answer is some(:can_host(count)) { count } else { 0 }
}

fn PlainSchool.can_book(self, stay: Stay) -> Bool {
  Stay { day, host, guest, children } = stay
  day >= @today
    and @homes[host].is_in
    and @homes[guest].is_in
    and @homes[guest].children == children
    and @homes[guest].answers.get(day) == :needs_cover
    and not @has_host(guest, day)
    and @guests(host, day) + children <= places(@homes[host].answers.get(day))
}

// What a household owes those that are in the swap, once it has had these days too.
fn PlainSchool.total(self, who: Int, stays: [Stay]) -> Int {
  added = stays.filter(it => not it.is_among(@given()))
  List.filled_by(@homes.size, them => them).filter(them => @homes[them].is_in).sum(them => {
    max(0, @owes(who, them) + added.count(it => it.guest == who and it.host == them))
  })
}

fn PlainSchool.is_past_limit(self, deal: Deal) -> Bool {
  if deal.at_proposer is not none { return false }

  // These are the days that are booked with nothing new in return.
  booked = @deals
    .filter(other => other.is_on(@today))
    .map(other => other.stays().filter(it => not it.is_among(@given())))
    .filter(stays => stays.size == 1)
    .map(stays => stays[0])
  who = deal.at_partner.guest
  (was, now) = (@total(who, booked), @total(who, booked + [deal.at_partner]))
  now > was and now > 2
}

fn PlainSchool.can_agree(self, deal: Deal) -> Bool {
  deal.stays().all(it => @can_book(it)) and not @is_past_limit(deal)
}

// Returns those that this household could ask for that day, in the order that they're offered.
pub fn PlainSchool.hosts(self, who: Int, day: Int) -> List<Int> {
  found = List.filled_by(@homes.size, host => host).filter(host => @can_agree(Deal {
    id: "",
    at_proposer: none,
    at_partner: Stay { day, host, guest: who, children: @homes[who].children },
  }))

  found.sorted_by(host => {
    (@owes(host, who) <= 0, @guests(host, day) - places(@homes[host].answers.get(day)), host)
  })
}

// Returns the stay that `who` would be asked about, if they canceled this deal.
pub fn PlainSchool.stay_asked_about(self, index: Int, who: Int) -> Stay? {
  if @deals[index].fate is not :agreed { return none }
  @deals[index].stays().first_where(it => it.host == who and it.day >= @today)
}

// Returns the open deals that need this household to host that day.
pub fn PlainSchool.waiting_on(self, who: Int, day: Int) -> List<Deal> {
  @deals.filter(
    deal => deal.fate is :open and deal.stays().any(it => it.host == who and it.day == day)
  )
}

// This follows every step.
pub fn PlainSchool.close_impossible_proposals(edit self) {
  for i in 0..@deals.size {
    is_possible = @can_agree(@deals[i]) and @clock() < @runs_out_at(@deals[i])
    if @deals[i].fate is :open and not is_possible { @deals[i].fate = :lapsed }
  }
}

pub fn PlainSchool.wait(edit self, minutes: Int) {
  @set_clock(@clock() + minutes)
  for edit deal in @deals { deal.age += minutes }
}

// ## Steps
// Each returns false, and changes nothing, if the server should refuse it.

pub fn PlainSchool.propose(edit self, deal: Deal) -> Bool {
  is_repeat = @deals.any(it => it.fate is :open and it.stays() == deal.stays())
  if is_repeat or not @can_agree(deal) { return false }
  @deals.push(deal)
  true
}

pub fn PlainSchool.cancel(edit self, index: Int, who: Int) -> Bool {
  if not @deals[index].is_on(@today) { return false }
  given = @given()
  @deals[index].cancel(:canceled(by: who), who, @today, given)
  true
}

// Cancels, and gives this answer for the day that they were to host.
pub fn PlainSchool.cancel_and_answer(edit self, index: Int, who: Int, answer: Answer) -> Bool {
  stay = @stay_asked_about(index, who) else return false
  if @guests(who, stay.day) > stay.children { return false }
  @homes[who].answers[stay.day] = answer
  @cancel(index, who)
}

pub fn PlainSchool.let_off(edit self, who: Int, debtor: Int) -> Bool {
  if not @homes[who].is_in or @owes(debtor, who) <= 0 { return false }
  @let_offs.push((who, debtor))
  true
}

pub fn PlainSchool.answer(edit self, who: Int, day: Int, answer: Answer) -> Bool {
  if not @homes[who].is_in or day < @today or @guests(who, day) > places(answer) { return false }
  if @has_host(who, day) and answer is not :needs_cover { return false }
  @homes[who].answers[day] = answer
  true
}

pub fn PlainSchool.count_children(edit self, who: Int, children: Int) -> Bool {
  is_expected = @booked().any(it => it.guest == who and it.day >= @today)
  if not @homes[who].is_in or (is_expected and children != @homes[who].children) { return false }
  @homes[who].children = children
  true
}

pub fn PlainSchool.take_adult_out(edit self, who: Int) -> Bool {
  if @homes[who].adults == 1 and @deals.any(it => it.has(who) and it.is_on(@today)) { return false }
  @homes[who].adults -= 1
  @homes[who].is_in = @homes[who].adults > 0
  true
}

// `by` is the organizer's own household, if they have one.
pub fn PlainSchool.reopen_and_close(edit self, day: Int, by: Int?) -> Bool {
  day >= @today and @call_off(:school_open, by, deal => deal.stays().any(it => it.day == day))
}

pub fn PlainSchool.remove_and_readmit(edit self, who: Int, by: Int?) -> Bool {
  @call_off(:removed, by, deal => deal.has(who))
}

// If it's the last adult, they're then enabled, and the household is let in again.
pub fn PlainSchool.disable_adult(edit self, who: Int, by: Int?) -> Bool {
  if @homes[who].adults == 1 { return by != who and @remove_and_readmit(who, by) }
  @homes[who].adults -= 1
  true
}

fn PlainSchool.call_off(edit self, fate: Fate, by: Int?, is_hit: fn(Deal) -> Bool) -> Bool {
  (today, given) = (@today, @given())
  for edit deal in @deals {
    if is_hit(deal) and deal.fate is :open { deal.fate = :lapsed }
    if is_hit(deal) and deal.is_on(today) { deal.cancel(fate, by, today, given) }
  }

  true
}

// This is what a new time zone does.
pub fn PlainSchool.move_clock(edit self, hours: Int) -> Bool {
  moved = @clock() + hours * 60
  day = moved / minutes_a_day
  if day != @today and @booked().any(it => min(day, @today) <= it.day <= max(day, @today)) {
    return false
  }

  @set_clock(moved)
  true
}
