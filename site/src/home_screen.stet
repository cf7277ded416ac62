// The first screen: how each of the household's days stands, and what to do next.
import ../../share/words
import ../../src/days { OwnDay }
import ../../src/home { Summary }
import ./balance_list { BalanceList }
import ./calendar { Calendar }
import ./date_tile { DateTile }
import ./day_kind { DayKind, kind_of }
import ./getting_started { Removed, SetUpHousehold, Waiting }
import ./layout { Shell }
import ./swaps_screen { SwapGroup }

view HomeScreen() at "/" in Shell {
  live home = await Server.home.show()

  match @home {
    :no_household => <SetUpHousehold/>
    :waiting => <Waiting/>
    :removed => <Removed/>
    :admitted(summary) => <Dashboard summary={summary}/>
  }
}

fn count(days: [OwnDay], kind: DayKind) -> Int { days.count(day => kind_of(day) == kind) }

fn headline(days: [OwnDay]) -> Text {
  unsolved = count(days, :unsolved)
  if unsolved > 0 { return "{unsolved.with_noun("day", "days")} still to solve" }
  if count(days, :unanswered) > 0 { return "School's closed again" }
  if days.is_empty() { "No closures ahead" } else { "Every closure is solved" }
}

view Dashboard(summary: Summary) {
  live days = summary.days

  <header>
    <hgroup>
      <h1>{headline(@days)}</h1><p>"{summary.name} · "<a href="/household">"Edit household"</a></p>
    </hgroup>
    if count(@days, :unsolved) > 0 {
      <a class="button primary" href="/matches">"See your matches"</a>
    }
  </header>
  <NextStep unanswered={count(@days, :unanswered)} has_contact={summary.has_contact}/>
  <SwapGroup title="Waiting for your answer" swaps={summary.to_answer}/>
  <BalanceList balances={summary.balances}/>
  if @days.is_empty() {
    <p class="empty">"When an organizer lists a closure, it will appear here."</p>
  } else {
    <dl class="stats">
      <div><dt>"Closures ahead"</dt><dd>"{@days.size}"</dd></div>
      <div class="unsolved"><dt>"Unsolved"</dt><dd>"{count(@days, :unsolved)}"</dd></div>
      <div class="covered"><dt>"Covered"</dt><dd>"{count(@days, :covered)}"</dd></div>
      <div class="hosting"><dt>"Days off to host"</dt><dd>"{count(@days, :hosting)}"</dd></div>
    </dl>
    <div class="plan">
      <ul class="day-rows" aria-label="Your closures">
        for day in @days { <PlanRow own={day}/> }
      </ul>
      <aside class="card stack"><Calendar days={@days}/></aside>
    </div>
  }
}

view NextStep(unanswered: Int, has_contact: Bool) {
  if unanswered > 0 {
    <div class="callout">
      <p>
        "You have {unanswered.with_noun("day", "days")} to answer. Could you host, or do you need cover?"
      </p>
      <a class="button" href="/days">"Mark your days"</a>
    </div>
  } else if not has_contact {
    <div class="callout">
      <p>"Add your phone number and address, so that the households you swap with can find you."</p>
      <a class="button" href="/household">"Add your details"</a>
    </div>
  }
}

view PlanRow(own: OwnDay) {
  live kind = kind_of(own)

  <li>
    <DateTile day={own.day}/>
    <div class="about"><b>{own.reason}</b><small class="muted">{detail(own)}</small></div>
    match @kind {
      :unsolved => <a class="pill unsolved" href="/matches#day-{own.day}">{@kind.label}</a>
      :covered | :hosting => <a class="pill {@kind.tone}" href="/swaps">{@kind.label}</a>
      else => <a class="pill {@kind.tone}" href="/days">{@kind.label}</a>
    }
  </li>
}

fn detail(own: OwnDay) -> Text {
  if own.host is some(host) { return "With {host}" }
  match own.answer {
    none => "Could you host?"
    some(:other_plans) => "Nothing to arrange"
    some(:needs_cover) if own.proposals == 0 => "You need cover"
    some(:needs_cover) => "{own.proposals.with_noun("proposal", "proposals")} waiting"
    some(:can_host(places)) => {
      guests = own.guests.map(guest => "{guest.name} ({words.children(guest.children)})")
      room = "{words.places(places - own.guests.sum(guest => guest.children))} free"
      (guests + [room]).join(" · ")
    }
  }
}
