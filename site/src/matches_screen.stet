// Each unsolved day, hardest first, with the households that could swap for it, and then those
// that could be asked for it as a single day.
import icons { Icon }
import locale
import time { Date }
import ../../share/dates
import ../../share/words
import ../../src/matches { Badge, NearMiss, Offer, SingleHost, UnsolvedDay }
import ../../src/rows { Children }
import ./date_tile { DateTile }
import ./household_badge { HouseholdBadge }
import ./layout { Shell }
import ./proposal_dialog { AskDialog, Asking, ProposeDialog, Proposing }

view MatchesScreen(edit all: Date? = none, edit all_hosts: Date? = none) at "/matches" in Shell {
  live matches = await Server.matches.list(@all, @all_hosts)

  // These are copies, so that what's in a dialog stays put while the list changes behind it.
  var proposing: Proposing? = none
  var asking: Asking? = none

  <title>"Find a swap"</title>
  <hgroup>
    <h1>"Find a swap"</h1>
    <p>
      "Your hardest days to cover come first, so that you don't use up a day off on an easy one."
    </p>
  </hgroup>
  if @matches.unanswered > 0 {
    <div class="callout">
      <p>
        "You have {@matches.unanswered.with_noun("day", "days")} to answer. Each day that you could host opens up more swaps."
      </p>
      <a class="button" href="/days">"Mark your days"</a>
    </div>
  } else if @matches.days.is_empty() {
    <p class="empty"><Icon name={icons.party_popper}/>"You have no days left to solve."</p>
  }
  if @matches.is_at_limit and not @matches.days.is_empty() {
    <p class="alert limit">"{words.limit_of_two} Swaps have no such limit."</p>
  }
  for day in @matches.days {
    <DayCard
      day={day}
      our_children={@matches.our_children}
      on.expand={@all = day.day}
      on.propose={@proposing = value}
    >
      <SingleHosts
        day={day}
        on.expand={@all_hosts = day.day}
        on.ask={@asking = Asking { day: day.day, host: value, our_children: @matches.our_children }}
      />
    </DayCard>
  }
  if @proposing is some(proposing) {
    <ProposeDialog proposing={proposing} on.close={@proposing = none}/>
  }
  if @asking is some(asking) { <AskDialog asking={asking} on.close={@asking = none}/> }
}

view DayCard(
  day: UnsolvedDay,
  our_children: Children,
  on.expand,
  on.propose: Proposing,
  children: view(),
) {
  <article class="card day-card" id="day-{day.day}">
    <header>
      <DateTile day={day.day}/>
      <hgroup>
        <h2>{day.reason}</h2>
        <p>
          "Across the school: {words.children(day.children_unsolved)} to place, {words.places(day.room)} left"
        </p>
      </hgroup>
      <Difficulty partners={day.partner_count}/>
    </header>
    if day.offers.is_empty() {
      <NoOffers day={day} our_children={our_children}/>
    } else {
      <ul>
        for offer in day.offers {
          <OfferRow
            offer={offer}
            day={day.day}
            on.propose={on.propose(Proposing { day: day.day, offer, our_children })}
          />
        }
      </ul>
    }
    if day.partner_count > day.offers.size {
      <button class="link" on.click={on.expand()}>"Show all {day.partner_count} households"</button>
    }
    children()
  </article>
}

view Difficulty(partners: Int) {
  match partners {
    0 => <span class="badge danger">"No match yet"</span>
    1 => <span class="badge warning">"Only 1 match"</span>
    else => <span class="badge">"{partners} matches"</span>
  }
}

view Household(badge: Badge) {
  <HouseholdBadge name={badge.name} adults={badge.adults} children={badge.children}/>
}

view OfferRow(offer: Offer, day: Date, on.propose) {
  live them = offer.household.value

  <li class="offer">
    <Household badge={@them}/>
    if offer.proposal is some(proposal) {
      <ReturnDay day={proposal.return_day} others={0}/>
      if proposal.is_ours {
        <a class="button ghost" href="/swaps"><Icon name={icons.clock}/>"You've asked"</a>
      } else {
        <a class="button primary" href="/swaps">"They've asked you"</a>
      }
    } else if offer.return_days.first() is some(best) {
      <ReturnDay day={best.day} others={offer.return_days.size - 1}/>
      <button aria-label="Propose to {@them.name} for {dates.short(day)}" on.click={on.propose()}>
        "Propose…"
      </button>
    }
  </li>
}

view ReturnDay(day: Date, others: Int) {
  <p class="return-day">
    <Icon name={icons.arrow_left_right}/>
    <span>
      "You'd host on " <b>{dates.full(day)}</b>
      if others > 0 { ", or {others.with_noun("other day", "other days")}" }
    </span>
  </p>
}

view NoOffers(day: UnsolvedDay, our_children: Int) {
  if day.near_misses.is_empty() {
    <p class="muted">
      "Nobody who needs a day in return has room for {words.children(our_children)} yet. Matches appear here as others answer."
    </p>
  } else {
    <ul>
      for miss in day.near_misses { <NearMissRow miss={miss}/> }
    </ul>
  }
}

view NearMissRow(miss: NearMiss) {
  live them = miss.household.value
  live days =
    locale.list(miss.needs[..min(3, miss.needs.size)].map(dates.month_and_day), :disjunction)

  <li class="near-miss">
    <Household badge={@them}/>
    <p class="return-day">
      <Icon name={icons.lightbulb}/>
      <span>
        "They have room. You'd match if you had {words.places(@them.children)} free on {@days}."
      </span>
    </p>
    <a class="button ghost" href="/days">"Change your days"</a>
  </li>
}

view SingleHosts(day: UnsolvedDay, on.expand, on.ask: SingleHost) {
  if not day.hosts.is_empty() {
    <h3>"Or ask for a single day"</h3>
    <ul>
      for host in day.hosts {
        <SingleHostRow host={host} day={day.day} on.ask={on.ask(host)}/>
      }
    </ul>
  }
  if day.host_count > day.hosts.size {
    <button class="link" on.click={on.expand()}>
      "Show all {day.host_count} that you could ask"
    </button>
  }
}

view SingleHostRow(host: SingleHost, day: Date, on.ask) {
  live them = host.household.value

  <li class="single-host">
    <Household badge={@them}/>
    <p class="terms">
      <Icon name={icons.hand_helping}/> if host.has_given {
        "They have room. This day already counts, so it won't count again."
      } else if host.owes_us {
        <b>"They owe you a day"</b>
      } else {
        "They have room. You'd owe them a day."
      }
    </p>
    if host.is_asked {
      <a class="button ghost" href="/swaps"><Icon name={icons.clock}/>"You've asked"</a>
    } else {
      <button aria-label="Ask {@them.name} for {dates.short(day)}" on.click={on.ask()}>
        "Ask…"
      </button>
    }
  </li>
}
