// A household's proposals, swaps, single days and balances.
import ../../share/dates
import ../../src/balances
import ../../src/days { OwnDay }
import ../../src/own_swaps { OwnSwap }
import ./balance_list { BalanceList }
import ./day_kind { kind_of }
import ./layout { Shell }
import ./swap_card { SwapCard }
import ./swap_terms { first_day }

view SwapsScreen() at "/swaps" in Shell {
  live swaps = await Server.own_swaps.list()
  live days = await Server.days.mine()
  live balances = await Server.balances.list()
  live finished = @swaps.filter(swap => swap.stage is :done | :ended(_))

  <title>"Your swaps"</title>
  <h1>"Your swaps"</h1>
  <StillUnsolved days={@days.filter(day => kind_of(day) is :unsolved)}/>
  if @finished.size == @swaps.size {
    <div class="empty">
      <p>"You have no swaps or proposals right now."</p>
      <a class="button primary" href="/matches">"See your matches"</a>
    </div>
  }
  <SwapGroup
    title="Waiting for your answer"
    swaps={@swaps.filter(it => it.stage is :ours_to_answer)}
  />
  <SwapGroup title="Agreed" swaps={@swaps.filter(it => it.stage is :agreed(_))}/>
  <SwapGroup
    title="Waiting for their answer"
    swaps={@swaps.filter(it => it.stage is :theirs_to_answer)}
  />
  <BalanceList balances={@balances}/>
  if not @finished.is_empty() {
    <h2>"Past and closed"</h2>
    <ul class="list">
      for swap in @finished { <FinishedRow swap={swap}/> }
    </ul>
  }
}

view StillUnsolved(days: List<OwnDay>) {
  if not days.is_empty() {
    <p class="row still-unsolved">
      <b>"Still unsolved"</b>
      for own in days {
        <a class="pill unsolved" href="/matches#day-{own.day}">{dates.short(own.day)}</a>
      }
    </p>
  }
}

pub view SwapGroup(title: Str, swaps: List<OwnSwap>) {
  if not swaps.is_empty() {
    <h2>{title}</h2>
    <div class="stack">
      for swap in swaps.sorted_by(first_day) {
        <SwapCard swap={swap}/>
      }
    </div>
  }
}

fn who_hosts(swap: OwnSwap) -> Text {
  [("They", swap.they_host), ("You", swap.we_host)]
    .filter_map(((host, booked)) => booked.map(leg => {
      "{host} host {dates.short(leg.day)}{if leg.is_given { " (given)" } else { "" }}"
    }))
    .join(" · ")
}

view FinishedRow(swap: OwnSwap) {
  <li class="finished">
    <div>
      <b>{swap.partner}</b>
      <small>{who_hosts(swap)}</small>
      if swap.message is some(remark) {
        <small>
          if remark.is_ours { "You: " } else { "Them: " } "“{remark.text}”"
        </small>
      }
    </div>
    if swap.stage is :ended(why) {
      <span class="badge">{why}</span>
    } else {
      <span class="badge success">"Done"</span>
    }
  </li>
}
