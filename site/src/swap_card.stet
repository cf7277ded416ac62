// A proposal or an agreed swap, with what this household can do about it.
import browser
import icons { Icon }
import widgets/dialog
import widgets/toasts
import ../../share/calendar_file { Event }
import ../../share/dates
import ../../share/words
import ../../src/contacts { Details }
import ../../src/own_swaps { OwnSwap }
import ../../src/swaps
import ./household_badge { HouseholdBadge }

pub view SwapCard(swap: OwnSwap) {
  <article class="card swap">
    <HouseholdBadge
      name={swap.partner}
      adults={swap.partner_adults}
      children={swap.we_host.children}
    />
    <div class="terms">
      <Legs swap={swap}/>
      if swap.stage is :ours_to_answer and not swap.partner_introduction.is_blank() {
        <p class="muted">{swap.partner_introduction}</p>
      }
      if swap.message is some(remark) {
        <p class="remark">
          <Icon name={icons.message_circle}/>
          if remark.is_ours { "You: “{remark.text}”" } else { "“{remark.text}”" }
        </p>
      }
      if swap.stage is :agreed(_) { <ContactDetails details={swap.contact else Details {}}/> }
    </div>
    <div class="buttons"><Buttons swap={swap}/></div>
  </article>
}

view Legs(swap: OwnSwap) {
  <div class="legs" class.we-start={swap.we_host.day < swap.they_host.day}>
    <div class="leg covered">
      <small>"They host your {words.children(swap.they_host.children)}"</small>
      <b>{dates.short(swap.they_host.day)}</b>
      <span class="muted">{swap.they_host.reason}</span>
    </div>
    <div class="leg hosting">
      <small>"You host their {words.children(swap.we_host.children)}"</small>
      <b>{dates.short(swap.we_host.day)}</b>
      <span class="muted">{swap.we_host.reason}</span>
    </div>
  </div>
}

view Buttons(swap: OwnSwap) {
  match swap.stage {
    :ours_to_answer => <AnswerButtons swap={swap}/>
    :theirs_to_answer => <WithdrawButton swap={swap}/>
    :agreed(cancel_refusal) => {
      <button aria-label="Add to calendar: {label(swap)}" on.click={download_days(swap)}>
        <Icon name={icons.calendar_plus}/>"Add to calendar"
      </button>
      if cancel_refusal is some(reason) {
        <small class="muted">{reason}</small>
      } else {
        <CancelButton swap={swap}/>
      }
    }
    :done | :ended(_) => {}
  }
}

view ContactDetails(details: Details) {
  if details == Details {} {
    <p class="muted">"They haven't added their contact details yet."</p>
  } else {
    <dl class="contact">
      <Detail label="Phone" text={details.phone}/>
      <Detail label="Address" text={details.address}/>
      <Detail label="Care notes" text={details.care_notes}/>
    </dl>
  }
}

view Detail(label: Str, text: Str) {
  if not text.is_blank() {
    <dt>{label}</dt>
    <dd>{text}</dd>
  }
}

// Tells this swap's buttons from those of another with the same household.
fn label(swap: OwnSwap) -> Text {
  "{swap.partner}, {dates.month_and_day(swap.they_host.day)} for {dates.month_and_day(swap.we_host.day)}"
}

fn download_days(swap: OwnSwap) {
  events = [
    Event {
      id: "{swap.id}-{swap.they_host.day}",
      day: swap.they_host.day,
      title: "No school: children with {swap.partner}",
    },
    Event {
      id: "{swap.id}-{swap.we_host.day}",
      day: swap.we_host.day,
      title: "No school: day off to host {swap.partner}",
    },
  ]

  Files.download(
    File([calendar_file.write(events, Clock.now())], "swap.ics", type: "text/calendar")
  )
}

view AnswerButtons(swap: OwnSwap) {
  <button
    class="primary"
    aria-label="Accept {label(swap)}"
    on.click={
      await Server.swaps.accept(swap.id)
      toasts.show("Agreed. Both days are booked.", kind: :success)
    }
  >
    "Accept both days"
  </button>
  <button aria-label="Decline {label(swap)}" on.click={await Server.swaps.decline(swap.id)}>
    "Decline"
  </button>
}

view WithdrawButton(swap: OwnSwap) {
  <button aria-label="Withdraw from {label(swap)}" on.click={await Server.swaps.withdraw(swap.id)}>
    "Withdraw"
  </button>
}

view CancelButton(swap: OwnSwap) {
  var is_asking = false

  <button class="ghost" aria-label="Cancel {label(swap)}" on.click={@is_asking = true}>
    "Cancel swap…"
  </button>
  if @is_asking {
    <dialog.Dialog aria-label="Cancel this swap?" on.close={@is_asking = false}>
      <form
        on.submit={
          await Server.swaps.cancel(swap.id, form)
          toasts.show("Both days are canceled, and we've emailed them.")
        }
      >
        <h2>"Cancel both days?"</h2>
        <p>
          "They won't host you on {dates.short(swap.they_host.day)}, and you won't host them on {dates.short(swap.we_host.day)}."
        </p>
        <label>"Tell them why (optional)" <textarea name="message"></textarea></label>
        <footer>
          <button type="button" on.click={@is_asking = false}>"Keep the swap"</button>
          <button class="danger">"Cancel both days"</button>
        </footer>
      </form>
    </dialog.Dialog>
  }
}
