// Canceling an agreed swap or single day, once the parent has been told what that comes to.
import calls
import widgets/dialog
import widgets/toasts
import ../../share/dates
import ../../share/words
import ../../src/debts { Outcome }
import ../../src/hosting { Instead }
import ../../src/own_swaps { OwnSwap }
import ../../src/rows { Message }
import ../../src/swaps
import ./hosting_question { HostingQuestion }
import ./swap_terms { first_day, is_single, its_days, its_days_are, label }

pub view CancelButton(swap: OwnSwap, outcome: Outcome) {
  var is_asking = false

  <button class="ghost" aria-label="Cancel {label(swap)}" on.click={@is_asking = true}>
    "Cancel {words.swap(is_single(swap))}…"
  </button>
  if @is_asking {
    <CancelDialog swap={swap} outcome={outcome} on.close={@is_asking = false}/>
  }
}

view CancelDialog(swap: OwnSwap, outcome: Outcome, on.close) {
  var instead: Instead? = none
  live decision = calls.deciding_on(outcome)
  live asked = calls.deciding_on(swap.hosting_day)

  fn send(message: Message) {
    // Their day may have passed since they chose, and then they're no longer asked.
    if @instead is none or swap.hosting_day is none {
      await Server.swaps.cancel(swap.id, @decision.seen, message)
    } else {
      await Server.swaps.cancel(swap.id, @decision.seen, message, @instead, @asked.seen)
    }

    toasts.show("{its_days_are(swap)} canceled. We'll email them.")
  }

  <dialog.Dialog aria-label="Cancel this {words.swap(is_single(swap))}?" on.close={on.close()}>
    // allow(unchecked-edit): no field starts from a saved value.
    <form on.submit={await send(form)}>
      <h2>"Cancel {its_days(swap)}?"</h2>
      <p>{what_is_lost(swap)}</p>
      <p class="outcome">
        "{words.given(outcome.given)} "
        <b>"{words.future_balance(swap.partner, outcome.balance)}."</b>
      </p>
      if swap.hosting_day is some(own) { <HostingQuestion own={own} instead={edit @instead}/> }
      <label>"Tell them why (optional)" <textarea name="message"></textarea></label>
      <footer>
        <button type="button" on.click={on.close()}>
          "Keep the {words.swap(is_single(swap))}"
        </button>
        <button class="danger">"Cancel {its_days(swap)}"</button>
      </footer>
    </form>
  </dialog.Dialog>
}

fn what_is_lost(swap: OwnSwap) -> Text {
  match (swap.they_host, swap.we_host) {
    (some(theirs), some(ours)) if ours.is_given => "You've already hosted on {dates.short(ours.day)}, so you'd be giving up your cover on {dates.short(theirs.day)}."
    (some(theirs), some(ours)) if theirs.is_given => "They've already hosted on {dates.short(theirs.day)}, and you won't host them on {dates.short(ours.day)}."
    (some(theirs), some(ours)) => "They won't host you on {dates.short(theirs.day)}, and you won't host them on {dates.short(ours.day)}."
    (some(theirs), none) => "They won't host you on {dates.short(theirs.day)}."
    (none, _) => "You won't host them on {dates.short(first_day(swap))}."
  }
}
