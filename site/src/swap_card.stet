// A proposal or an agreed swap, with what this household can do about it.
import browser
import icons { Icon }
import widgets/dialog
import widgets/toasts
import ../../share/calendar_file { Event }
import ../../share/dates
import ../../share/words
import ../../src/contacts { Details }
import ../../src/own_swaps { Leg, OwnSwap }
import ../../src/swaps
import ./household_badge { HouseholdBadge }

pub view SwapCard(swap: OwnSwap) {
  <article class="card swap">
    <HouseholdBadge
      name={swap.partner}
      adults={swap.partner_adults}
      children={swap.we_host.children}
    />
    <div class="terms">
      <Legs swap={swap}/>
      if swap.deadline is some(deadline) {
        <p class="deadline"><Icon name={icons.clock}/>{deadline}</p>
      }
      if swap.stage is :ours_to_answer and not swap.partner_introduction.is_blank() {
        <p class="muted">{swap.partner_introduction}</p>
      }
      if swap.message is some(remark) {
        <p class="remark">
          <Icon name={icons.message_circle}/>
          if remark.is_ours { "You: “{remark.text}”" } else { "“{remark.text}”" }
        </p>
      }
      if swap.stage is :agreed(_) { <ContactDetails details={swap.contact else Details {}}/> }
    </div>
    <div class="buttons"><Buttons swap={swap}/></div>
  </article>
}

view Legs(swap: OwnSwap) {
  <div class="legs" class.we-start={swap.we_host.day < swap.they_host.day}>
    <LegBox leg={swap.they_host} host="They" whose="your" tone="covered"/>
    <LegBox leg={swap.we_host} host="You" whose="their" tone="hosting"/>
  </div>
}

view LegBox(leg: Leg, host: Str, whose: Str, tone: Literal) {
  live verb = if leg.has_passed { "hosted" } else { "host" }

  <div class="leg {tone}" class.passed={leg.has_passed}>
    <small>"{host} {@verb} {whose} {words.children(leg.children)}"</small>
    <b>{dates.full(leg.day)}</b>
    <span class="muted">{leg.reason}</span>
  </div>
}

view Buttons(swap: OwnSwap) {
  match swap.stage {
    :ours_to_answer => <AnswerButtons swap={swap}/>
    :theirs_to_answer => <WithdrawButton swap={swap}/>
    :agreed(cancel_refusal) => {
      <button aria-label="Add to calendar: {label(swap)}" on.click={download_days(swap)}>
        <Icon name={icons.calendar_plus}/>"Add to calendar"
      </button>
      if cancel_refusal is some(reason) {
        <small class="muted">{reason}</small>
      } else {
        <CancelButton swap={swap}/>
      }
    }
    :done | :ended(_) => {}
  }
}

view ContactDetails(details: Details) {
  if details == Details {} {
    <p class="muted">"They haven't added their contact details yet."</p>
  } else {
    <dl class="contact">
      <Detail label="Phone" text={details.phone}/>
      <Detail label="Address" text={details.address}/>
      <Detail label="Care notes" text={details.care_notes}/>
    </dl>
  }
}

view Detail(label: Str, text: Str) {
  if not text.is_blank() {
    <dt>{label}</dt>
    <dd>{text}</dd>
  }
}

// Tells this swap's buttons from those of another with the same household.
fn label(swap: OwnSwap) -> Text {
  "{swap.partner}, {dates.month_and_day(swap.they_host.day)} for {dates.month_and_day(swap.we_host.day)}"
}

fn download_days(swap: OwnSwap) {
  events = [
    Event {
      id: "{swap.id}-{swap.they_host.day}",
      day: swap.they_host.day,
      title: "No school: children with {swap.partner}",
    },
    Event {
      id: "{swap.id}-{swap.we_host.day}",
      day: swap.we_host.day,
      title: "No school: day off to host {swap.partner}",
    },
  ]

  Files.download(
    File([calendar_file.write(events, Clock.now())], "swap.ics", type: "text/calendar")
  )
}

view AnswerButtons(swap: OwnSwap) {
  <button
    class="primary"
    aria-label="Accept {label(swap)}"
    on.click={
      await Server.swaps.accept(swap.id)
      toasts.show("Agreed. Both days are booked.", kind: :success)
    }
  >
    "Accept both days"
  </button>
  <button aria-label="Decline {label(swap)}" on.click={await Server.swaps.decline(swap.id)}>
    "Decline"
  </button>
}

view WithdrawButton(swap: OwnSwap) {
  <button aria-label="Withdraw from {label(swap)}" on.click={await Server.swaps.withdraw(swap.id)}>
    "Withdraw"
  </button>
}

fn what_is_lost(swap: OwnSwap) -> Text {
  (theirs, ours) = (dates.short(swap.they_host.day), dates.short(swap.we_host.day))
  if swap.we_host.has_passed {
    "You've already hosted on {ours}, so you'd be giving up your cover on {theirs}."
  } else {
    "They won't host you on {theirs}, and you won't host them on {ours}."
  }
}

view CancelButton(swap: OwnSwap) {
  var is_asking = false

  <button class="ghost" aria-label="Cancel {label(swap)}" on.click={@is_asking = true}>
    "Cancel swap…"
  </button>
  if @is_asking {
    <dialog.Dialog aria-label="Cancel this swap?" on.close={@is_asking = false}>
      <form
        on.submit={
          await Server.swaps.cancel(swap.id, form)
          toasts.show("Both days are canceled. We'll email them.")
        }
      >
        <h2>"Cancel both days?"</h2>
        <p>{what_is_lost(swap)}</p>
        <label>"Tell them why (optional)" <textarea name="message"></textarea></label>
        <footer>
          <button type="button" on.click={@is_asking = false}>"Keep the swap"</button>
          <button class="danger">"Cancel both days"</button>
        </footer>
      </form>
    </dialog.Dialog>
  }
}
