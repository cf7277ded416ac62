// Whom the household owes and who owes it, with what each balance came from.
import calls
import widgets/dialog
import widgets/toasts
import ../../share/dates
import ../../share/words
import ../../src/balances { Balance, Debt, Source }
import ./household_badge { HouseholdBadge }

pub view BalanceList(balances: List<Balance>) {
  if not balances.is_empty() {
    <h2>"Days owed"</h2>
    <div class="stack">
      for balance in balances { <BalanceCard balance={balance}/> }
    </div>
  }
}

view BalanceCard(balance: Balance) {
  <article class="card balance">
    <HouseholdBadge name={balance.name} adults={balance.adults} children={balance.children}/>
    <div class="details">
      <b class="amount">{words.balance(balance.name, balance.days)}</b>
      <ul class="sources muted">
        for i, source in balance.sources key i {
          <li>"{dates.full(source.day)} · {explain(source)}"</li>
        }
      </ul>
      if not balance.is_in {
        <p class="muted">"They're no longer in the swap."</p>
      } else if balance.days < 0 {
        <TheirNeeds balance={balance}/>
      }
    </div>
    if balance.days > 0 { <LetOffButton balance={balance}/> }
  </article>
}

view LetOffButton(balance: Balance) {
  live decision = calls.deciding_on(Debt { household_id: balance.id, days: balance.days })

  <button
    aria-label="Let {balance.name} off a day"
    on.click={
      if await dialog.confirm(
        "Let {balance.name} off a day?",
        detail: "{words.future_balance(balance.name, balance.days - 1)}. This can't be undone.",
        accept: "Let them off",
      ) {
        await Server.balances.let_off(@decision.seen)
        toasts.show("They're let off a day. We'll email them.")
      }
    }
  >
    "Let off a day…"
  </button>
}

fn explain(source: Source) -> Text {
  gave = if source.is_ours { "You gave them" } else { "They gave you" }
  match source.cause {
    :single_day => "{gave} a single day"
    :canceled_single_day => "{gave} a single day, which was canceled on the day"
    :canceled_swap => "{gave} the first day of a swap that was canceled"
    :return_day => "{gave} a day in return for one that already counted"
    :canceled_return_day =>
      "{gave} a day in return for one that already counted, in a swap that was canceled"
    :let_off => if source.is_ours { "They let you off a day" } else { "You let them off a day" }
  }
}

view TheirNeeds(balance: Balance) {
  if balance.unsolved.is_empty() {
    <p class="muted">"They have no unsolved days right now."</p>
  } else {
    <p class="row their-needs">
      "They need cover on"
      for day in balance.unsolved key day {
        <a class="pill unsolved" href="/days">{dates.full(day)}</a>
      }
    </p>
    <small class="muted">"Offer to host on one of those days, and they can ask you for it."</small>
  }
}
