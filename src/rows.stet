// The rows that the server saves. A form shows the message that follows each `where`.
import json { Json }
import time { Date }

pub type UserName = Text
  where not it.is_blank() and it.char_count() <= 100, "Enter a name of up to 100 characters."

// ## The school

pub type SchoolName = Text
  where not it.is_blank() and it.char_count() <= 80, "Enter a name of up to 80 characters."

// `zone` is a time zone's name, such as "America/Chicago".
pub data School { name: SchoolName, zone: Text }

pub type Reason = Text
  where not it.is_blank() and it.char_count() <= 60, "Give a reason of up to 60 characters."

pub data Closure { reason: Reason }

// ## Households

pub type HouseholdName = Text
  where not it.is_blank() and it.char_count() <= 40, "Enter a name of up to 40 characters."

pub type Children = Int where 1 <= it <= 10, "Enter a number from 1 to 10."
pub type Introduction = Text where it.char_count() <= 300, "Keep this to 300 characters."

// A household is never deleted, since other households' swaps name it.
pub type Standing = waiting | admitted | removed

pub data Household {
  name: HouseholdName,
  children: Children,
  introduction: Introduction,
  standing: Standing,
}

pub data Parent { household: Text }

// `by` is the user id of the adult who sent it.
pub data Invitation { by: Text }

pub type Phone = Text where it.char_count() <= 60, "Keep this to 60 characters."
pub type Address = Text where it.char_count() <= 200, "Keep this to 200 characters."
pub type CareNotes = Text where it.char_count() <= 1_000, "Keep this to 1,000 characters."

pub data Contact { phone: Phone, address: Address, care_notes: CareNotes }

// ## Answers

// How many children a household could take, on top of its own.
pub type Places = Int where 1 <= it <= 12, "Offer from 1 to 12 places."

// A household that can't host either needs cover, or has made other plans.
pub type Answer = can_host(places: Places) | needs_cover | other_plans

pub data Mark { answer: Answer }

// ## Swaps

pub type Message = Text where it.char_count() <= 500, "Keep the message to 500 characters."

// One household's part in a swap: the day that it hosts, and how many children it sends in return.
pub data Side { household: Text, hosts_on: Date, children: Children }

// The part of the household that asks. If it hosts on no day, it's asking for a single day.
pub data Proposer { household: Text, hosts_on: Date?, children: Children }

pub type Ending =
  | declined
  | withdrawn
  | lapsed  // It stopped being possible before it was answered.
  | canceled(by: Text, message: Message)
  | school_open
  | household_removed

pub type Status = proposed | agreed | ended(Ending)

pub type DaysGiven = Int where 0 <= it <= 2

// Which of a swap's days had already been given when it was agreed, and so count nothing more.
pub data Repeats { at_partner: Bool = false, at_proposer: Bool = false }

// A single day is a swap with no day in return. Two days share one status, so neither can be agreed
// or canceled without the other. `made_at` is when it was proposed, and `days_given` is how many of
// its days had been given when it was canceled. Older builds recorded neither, and no `repeats`.
pub data Swap {
  proposer: Proposer,
  partner: Side,
  message: Message,
  status: Status,
  made_at: Moment? = none,
  days_given: DaysGiven = 0,
  repeats: Repeats = Repeats {},
} where proposer.household != partner.household and proposer.hosts_on != partner.hosts_on

// One of a swap's days, on which the guest household's children go to the host.
pub data Visit { day: Date, host: Text, guest: Text, children: Children }

pub Visit is Json { is_saved = true }

pub data Booking { swap_id: Text, visit: Visit }

pub fn Swap.is_single(self) -> Bool { @proposer.hosts_on is none }

// Whether it's agreed, and isn't over.
pub fn Swap.is_in_force(self, today: Date) -> Bool { @status is :agreed and @last_day() >= today }

// Whether it ended after it was agreed, by a household's choice or an organizer's.
pub fn Swap.is_canceled(self) -> Bool {
  @status is :ended(:canceled(_, _) | :school_open | :household_removed)
}

pub fn Swap.at_partner(self) -> Visit {
  Visit {
    day: @partner.hosts_on,
    host: @partner.household,
    guest: @proposer.household,
    children: @proposer.children,
  }
}

pub fn Swap.at_proposer(self) -> Visit? {
  Visit {
    day: try @proposer.hosts_on,
    host: @proposer.household,
    guest: @partner.household,
    children: @partner.children,
  }
}

pub fn Swap.visits(self) -> List<Visit> {
  if @at_proposer() is some(visit) { [@at_partner(), visit] } else { [@at_partner()] }
}

// Returns the day on which this one of its two households hosts, if it does.
pub fn Swap.hosted_by(self, household_id: Str) -> Visit? {
  if @proposer.household == household_id { @at_proposer() } else { @at_partner() }
}

// Returns the other one of its two households.
pub fn Swap.other_than(self, household_id: Str) -> Text {
  // Who is sent contact details depends on this.
  claim if household_id == @proposer.household { result == @partner.household }
  claim if household_id == @partner.household { result == @proposer.household }

  if @proposer.household == household_id { @partner.household } else { @proposer.household }
}

pub fn Swap.first_day(self) -> Date {
  // The rules and the code both call this, so only these claims would notice a mistake in it.
  claim result == @partner.hosts_on or result == @proposer.hosts_on
  claim result <= @partner.hosts_on and (@proposer.hosts_on is not some(day) or result <= day)

  min(@proposer.hosts_on else @partner.hosts_on, @partner.hosts_on)
}

pub fn Swap.last_day(self) -> Date {
  // The rules and the code both call this, so only these claims would notice a mistake in it.
  claim result == @partner.hosts_on or result == @proposer.hosts_on
  claim result >= @partner.hosts_on and (@proposer.hosts_on is not some(day) or result >= day)

  max(@proposer.hosts_on else @partner.hosts_on, @partner.hosts_on)
}

// ## Days owed
// debts.stet has the rules for these.

// A `return_day` is a swap's other day, when one of its days had already been given.
pub type Cause =
  | single_day
  | canceled_single_day
  | canceled_swap
  | let_off
  | return_day
  | canceled_return_day

// One day in a household's favor, in its balance with another. It's saved as soon as a single day
// or a return day is agreed, so that nothing has to happen at midnight.
pub data Credit { to: Text, from: Text, day: Date, cause: Cause }

// Returns the other one of its two households.
pub fn Credit.other_than(self, household_id: Str) -> Text {
  if @to == household_id { @from } else { @to }
}

// ## Daily limits

// How many of something were started on the last day that any was.
pub data Tally { day: Date, count: Size }
