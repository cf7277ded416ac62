// A household's own swaps, as it sees them.
import time { Date }
import server/backend { Now, User }
import ./access
import ./access { Admitted }
import ./contacts
import ./deadlines
import ./debts
import ./debts { Outcome }
import ./hosting
import ./hosting { HostingDay, Waiting }
import ./rows { Ending, Swap }
import ./school_clock
import ./school_clock { SchoolTime }
import ./state { State }

// One of a swap's days. `reason` is blank if school is open after all.
pub data Leg { day: Date, reason: Text, children: Int, is_given: Bool }

pub type Stage =
  | ours_to_answer
  | theirs_to_answer
  | agreed(if_canceled: Outcome)
  | done
  | ended(why: Text)

// A single day has only one of the two legs. `deadline` says when an open proposal runs out.
// `message` is what was said last, with the proposal or with a cancellation. `hosting_day` is what
// they'd be asked about if they canceled.
pub data OwnSwap {
  key id: Text,
  partner: Text,
  partner_adults: List<Text>,
  partner_introduction: Text,
  partner_children: Int,
  they_host: Leg?,
  we_host: Leg?,
  stage: Stage,
  hosting_day: HostingDay?,
  deadline: Text?,
  message: Remark?,
  contact: contacts.Details?,
}

pub data Remark { text: Text, is_ours: Bool }

export query list(user: User, db: State, now: Now) -> List<OwnSwap> {
  describe_all(db, access.admitted_home(db, user), school_clock.time_at(db.school, now))
}

// Returns the newest first.
pub fn describe_all(db: State, home: Admitted, now: SchoolTime) -> List<OwnSwap> {
  waiting = hosting.waiting_by_day(db, home.id, now)
  db.swaps_of(home.id).reversed().map(((id, swap)) => describe(db, home, id, swap, waiting, now))
}

fn describe(
  db: State,
  home: Admitted,
  id: Str,
  swap: Swap,
  waiting: Map<Date, Waiting>,
  now: SchoolTime,
) -> OwnSwap {
  partner_id = swap.other_than(home.id)
  partner = db.household(partner_id)
  stage = stage_of(db, swap, home.id, now)
  OwnSwap {
    id,
    partner: partner.name,
    partner_adults: db.adults_names(partner_id),
    partner_introduction: partner.introduction,
    partner_children: if swap.partner.household == partner_id {
      swap.partner.children
    } else {
      swap.proposer.children
    },
    they_host: leg(db, swap, partner_id, now.today),
    we_host: leg(db, swap, home.id, now.today),
    stage,
    hosting_day: hosting.day_in(db, swap, home.id, waiting, now.today),
    deadline: if stage is :ours_to_answer | :theirs_to_answer {
      deadlines.notice(swap, db.school)
    } else {
      none
    },
    message: last_remark(swap, home.id),
    contact: access.partner_contact(db, home, id, now.today).map(saved => contacts.Details(saved)),
  }
}

fn leg(db: State, swap: Swap, host_id: Str, today: Date) -> Leg? {
  visit = try swap.hosted_by(host_id)
  Leg {
    day: visit.day,
    reason: db.closures.get(visit.day)?.reason else "",
    children: visit.children,
    is_given: if swap.status is :agreed {
      visit.day < today
    } else {
      debts.days_shown_as_given(swap).has(visit.day)
    },
  }
}

fn stage_of(db: State, swap: Swap, home_id: Str, now: SchoolTime) -> Stage {
  we_proposed = swap.proposer.household == home_id
  match swap.status {
    :proposed if deadlines.has_run_out(swap, now) =>
      :ended(ending_text(:lapsed, home_id, we_proposed))
    :proposed => if we_proposed { :theirs_to_answer } else { :ours_to_answer }
    :agreed if swap.last_day() < now.today => :done
    :agreed => :agreed(debts.if_canceled(db, swap, home_id, now.today))
    :ended(ending) => :ended(ending_text(ending, home_id, we_proposed))
  }
}

fn ending_text(ending: Ending, home_id: Str, we_proposed: Bool) -> Text {
  match ending {
    :declined => if we_proposed { "They declined" } else { "You declined" }
    :withdrawn => if we_proposed { "You withdrew" } else { "They withdrew" }
    :lapsed => "No longer possible"
    :canceled(by, _) => if by == home_id { "You canceled" } else { "They canceled" }
    :school_open => "Canceled, as school is open"
    :household_removed => "Canceled, as a household left"
  }
}

fn last_remark(swap: Swap, home_id: Str) -> Remark? {
  (author, text) = match swap.status {
    :ended(:canceled(by, message)) => (by, message)
    else => (swap.proposer.household, swap.message)
  }

  if text.is_blank() { none } else { Remark { text, is_ours: author == home_id } }
}
