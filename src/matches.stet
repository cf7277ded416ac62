// The swaps that a household could propose, and the single days that it could ask for.
import format { Flat }
import time { Date }
import server/backend { Now, User }
import ./access
import ./board { Board, Coverage, Neighbor }
import ./debts
import ./debts { Owing }
import ./matching { Candidate, Host, Need }
import ./rows { Children, Swap }
import ./school_clock
import ./state { State }

// What's shown of another household wherever it's listed. It's sent `Flat`, so these are among the
// fields of the record that holds it.
pub data Badge { name: Text, adults: List<Text>, children: Children }

pub data ReturnDay { key day: Date, reason: Text }

// A proposal that's already open with this household, and would solve this day.
pub data Proposal { is_ours: Bool, return_day: Date }

pub data Offer {
  key partner_id: Text,
  household: Flat<Badge>,
  introduction: Text,
  return_days: List<ReturnDay>,
  proposal: Proposal?,
}

// A household that has room for us, and the days on which it needs cover.
pub data NearMiss { key id: Text, household: Flat<Badge>, needs: List<Date> }

// A household that we could ask for a single day. `has_given` says that it already counts that day
// as given to us.
pub data SingleHost {
  key id: Text,
  household: Flat<Badge>,
  introduction: Text,
  owes_us: Bool,
  has_given: Bool,
  is_asked: Bool,
}

// `offers` may have only the best of the `partner_count`, and `hosts` of the `host_count`.
// `children_unsolved` and `room` are the whole school's.
pub data UnsolvedDay {
  key day: Date,
  reason: Text,
  children_unsolved: Int,
  room: Int,
  partner_count: Int,
  offers: List<Offer>,
  near_misses: List<NearMiss>,
  host_count: Int,
  hosts: List<SingleHost>,
}

pub data Matches {
  our_children: Children,
  unanswered: Int,
  is_at_limit: Bool,
  days: List<UnsolvedDay>,
}

const few = 3

// Gives every offer for the day that's `expanded`, every host for `hosts_expanded`, and the best
// few for the others.
export query list(
  user: User,
  db: State,
  now: Now,
  expanded: Date?,
  hosts_expanded: Date? = none,
) -> Matches {
  (home, school_time) = (access.admitted_home(db, user), school_clock.time_at(db.school, now))
  everyone = Board(db, school_time.today)
  us = everyone.household(home.id)
  proposals = db.open_proposals(home.id, school_time)
  (owing, owed) =
    (Owing(db, home.id, school_time.today), debts.balances(db, home.id, school_time.today))
  candidates = matching.candidates(everyone, id => (owed.get(id) else 0) > 0)
  days = matching.needs(everyone, us).map(need => {
    Coverage { day, reason, unsolved, room, .. } = need.coverage
    hosts = matching.single_hosts(candidates, us, day, id => owing.may_ask(db, id, day))
    UnsolvedDay {
      day,
      reason,
      children_unsolved: unsolved,
      room,
      partner_count: need.partners.size,
      offers: best_few(offers(need, everyone, proposals), is_expanded: expanded == day),
      near_misses: best_few(near_misses(need, us)),
      host_count: hosts.size,
      hosts: best_few(hosts, is_expanded: hosts_expanded == day)
        .map(host => single_host(db, host, day, us.id, proposals)),
    }
  })

  Matches {
    our_children: us.children,
    unanswered: everyone.days.size - us.spots.size,
    is_at_limit: owing.is_at_limit(),
    days,
  }
}

fn best_few<T: Owned>(take best_first: List<T>, is_expanded: Bool = false) -> List<T> {
  if not is_expanded { best_first.truncate(few) }
  best_first
}

// Those that have a proposal open come first.
fn offers(need: Need, everyone: Board, proposals: [Swap]) -> List<Offer> {
  var found = need.partners.map(host => offer(host, need.coverage.day, everyone, proposals))
  found.sort_by(it => it.proposal is none)
  found
}

fn offer(host: Host, day: Date, everyone: Board, proposals: [Swap]) -> Offer {
  Neighbor { id, introduction, .. } = host.household
  open = proposals.first_where(swap => not swap.is_single() and has_host(swap, id, day))
  Offer {
    partner_id: id,
    household: badge(host.household),
    introduction,
    return_days: host.return_days.map(it => ReturnDay { day: it, reason: everyone.reason(it) }),
    proposal: open.map(swap => Proposal {
      is_ours: swap.partner.household == id,
      return_day: if swap.first_day() == day { swap.last_day() } else { swap.first_day() },
    }),
  }
}

fn single_host(
  db: State,
  host: Candidate,
  day: Date,
  home_id: Str,
  proposals: [Swap],
) -> SingleHost {
  Neighbor { id, introduction, .. } = host.household
  is_asked = proposals.any(swap => swap.is_single() and has_host(swap, id, day))
  has_given = debts.already_counts(db, day, id, home_id)
  SingleHost {
    id,
    household: badge(host.household),
    introduction,
    owes_us: host.owes_us,
    has_given,
    is_asked,
  }
}

fn badge(them: Neighbor) -> Flat<Badge> {
  Flat(Badge { name: them.name, adults: them.adults, children: them.children })
}

fn has_host(swap: Swap, host_id: Str, day: Date) -> Bool {
  swap.hosted_by(host_id) is some(visit) and visit.host == host_id and visit.day == day
}

// These are only shown for a day that has no match.
fn near_misses(need: Need, us: Neighbor) -> List<NearMiss> {
  if not need.partners.is_empty() { return [] }
  need.near_misses.filter_map(host => near_miss(host.household, us))
}

// It's no use suggesting a day on which our own children are at a host's.
fn near_miss(them: Neighbor, us: Neighbor) -> NearMiss? {
  needs =
    them.spots.keys().filter(day => them.spot(day) is :unsolved and us.spot(day) is not :covered)
  if needs.is_empty() { return none }
  NearMiss { id: them.id, household: badge(them), needs }
}
