// A proposal, or an agreed swap or single day, with what this household can do about it.
import browser
import calls
import icons { Icon }
import time { Date }
import widgets/dialog
import widgets/toasts
import ../../share/calendar_file { Event }
import ../../share/dates
import ../../share/words
import ../../src/contacts { Details }
import ../../src/debts { Outcome }
import ../../src/hosting { Instead }
import ../../src/own_swaps { Leg, OwnSwap }
import ../../src/rows { Message }
import ../../src/swaps
import ./hosting_question { HostingQuestion }
import ./household_badge { HouseholdBadge }

pub view SwapCard(swap: OwnSwap) {
  <article class="card swap">
    <HouseholdBadge
      name={swap.partner}
      adults={swap.partner_adults}
      children={swap.partner_children}
    />
    <div class="terms">
      <Legs swap={swap}/>
      if swap.deadline is some(deadline) {
        <p class="deadline"><Icon name={icons.clock}/>{deadline}</p>
      }
      if swap.stage is :ours_to_answer and not swap.partner_introduction.is_blank() {
        <p class="muted">{swap.partner_introduction}</p>
      }
      if swap.message is some(remark) {
        <p class="remark">
          <Icon name={icons.message_circle}/>
          if remark.is_ours { "You: “{remark.text}”" } else { "“{remark.text}”" }
        </p>
      }
      if swap.stage is :agreed(_) { <ContactDetails details={swap.contact else Details {}}/> }
    </div>
    <div class="buttons"><Buttons swap={swap}/></div>
  </article>
}

fn is_single(swap: OwnSwap) -> Bool { swap.they_host is none or swap.we_host is none }

pub fn first_day(swap: OwnSwap) -> Date {
  [swap.they_host, swap.we_host].filter_map(leg => leg?.day).min() else panic("it has a day")
}

view Legs(swap: OwnSwap) {
  <div class="legs" class.we-start={swap.we_host?.day == first_day(swap)}>
    if swap.they_host is some(leg) {
      <LegBox leg={leg} host="They" whose="your" tone="covered"/>
    }
    if swap.we_host is some(leg) {
      <LegBox leg={leg} host="You" whose="their" tone="hosting"/>
    }
    if is_single(swap) {
      <div class="leg">
        <small>"Single day"</small><span class="muted">"There's no day in return."</span>
      </div>
    }
  </div>
}

view LegBox(leg: Leg, host: Str, whose: Str, tone: Literal) {
  live verb = if leg.is_given { "hosted" } else { "host" }

  <div class="leg {tone}" class.passed={leg.is_given}>
    <small>"{host} {@verb} {whose} {words.children(leg.children)}"</small>
    <b>{dates.full(leg.day)}</b>
    <span class="muted">{leg.reason}</span>
  </div>
}

view Buttons(swap: OwnSwap) {
  match swap.stage {
    :ours_to_answer => <AnswerButtons swap={swap}/>
    :theirs_to_answer => <WithdrawButton swap={swap}/>
    :agreed(if_canceled) => {
      <button aria-label="Add to calendar: {label(swap)}" on.click={download_days(swap)}>
        <Icon name={icons.calendar_plus}/>"Add to calendar"
      </button>
      <CancelButton swap={swap} outcome={if_canceled}/>
    }
    :done | :ended(_) => {}
  }
}

view ContactDetails(details: Details) {
  if details == Details {} {
    <p class="muted">"They haven't added their contact details yet."</p>
  } else {
    <dl class="contact">
      <Detail label="Phone" text={details.phone}/>
      <Detail label="Address" text={details.address}/>
      <Detail label="Care notes" text={details.care_notes}/>
    </dl>
  }
}

view Detail(label: Str, text: Str) {
  if not text.is_blank() {
    <dt>{label}</dt>
    <dd>{text}</dd>
  }
}

// Tells this swap's buttons from those of another with the same household.
fn label(swap: OwnSwap) -> Text {
  days = [swap.they_host, swap.we_host].filter_map(leg => leg?.day)
  "{swap.partner}, {days.map(dates.month_and_day).join(" for ")}"
}

fn download_days(swap: OwnSwap) {
  events = [
    (swap.they_host?.day, "No school: children with {swap.partner}"),
    (swap.we_host?.day, "No school: day off to host {swap.partner}"),
  ].filter_map(((booked, title)) => booked.map(day => Event { id: "{swap.id}-{day}", day, title }))

  Files.download(
    File([calendar_file.write(events, Clock.now())], "swap.ics", type: "text/calendar")
  )
}

// What's agreed or canceled all at once.
fn its_days(swap: OwnSwap) -> Text {
  if is_single(swap) { "the day" } else { "both days" }
}

fn its_days_are(swap: OwnSwap) -> Text {
  if is_single(swap) { "The day is" } else { "Both days are" }
}

view AnswerButtons(swap: OwnSwap) {
  <button
    class="primary"
    aria-label="Accept {label(swap)}"
    on.click={
      await Server.swaps.accept(swap.id)
      toasts.show("Agreed. {its_days_are(swap)} booked.", kind: :success)
    }
  >
    "Accept {its_days(swap)}"
  </button>
  <button aria-label="Decline {label(swap)}" on.click={await Server.swaps.decline(swap.id)}>
    "Decline"
  </button>
}

view WithdrawButton(swap: OwnSwap) {
  <button aria-label="Withdraw from {label(swap)}" on.click={await Server.swaps.withdraw(swap.id)}>
    "Withdraw"
  </button>
}

fn what_is_lost(swap: OwnSwap) -> Text {
  match (swap.they_host, swap.we_host) {
    (some(theirs), some(ours)) if ours.is_given => "You've already hosted on {dates.short(ours.day)}, so you'd be giving up your cover on {dates.short(theirs.day)}."
    (some(theirs), some(ours)) if theirs.is_given => "They've already hosted on {dates.short(theirs.day)}, and you won't host them on {dates.short(ours.day)}."
    (some(theirs), some(ours)) => "They won't host you on {dates.short(theirs.day)}, and you won't host them on {dates.short(ours.day)}."
    (some(theirs), none) => "They won't host you on {dates.short(theirs.day)}."
    (none, _) => "You won't host them on {dates.short(first_day(swap))}."
  }
}

view CancelButton(swap: OwnSwap, outcome: Outcome) {
  var is_asking = false

  <button class="ghost" aria-label="Cancel {label(swap)}" on.click={@is_asking = true}>
    "Cancel {words.swap(is_single(swap))}…"
  </button>
  if @is_asking {
    <CancelDialog swap={swap} outcome={outcome} on.close={@is_asking = false}/>
  }
}

view CancelDialog(swap: OwnSwap, outcome: Outcome, on.close) {
  var instead: Instead? = none
  live decision = calls.deciding_on(outcome)
  live asked = calls.deciding_on(swap.hosting_day)

  fn send(message: Message) {
    // Their day may have passed since they chose, and then they're no longer asked.
    if @instead is none or swap.hosting_day is none {
      await Server.swaps.cancel(swap.id, @decision.seen, message)
    } else {
      await Server.swaps.cancel(swap.id, @decision.seen, message, @instead, @asked.seen)
    }

    toasts.show("{its_days_are(swap)} canceled. We'll email them.")
  }

  <dialog.Dialog aria-label="Cancel this {words.swap(is_single(swap))}?" on.close={on.close()}>
    // allow(unchecked-edit): no field starts from a saved value.
    <form on.submit={await send(form)}>
      <h2>"Cancel {its_days(swap)}?"</h2>
      <p>{what_is_lost(swap)}</p>
      <p class="outcome">
        "{words.given(outcome.given)} "
        <b>"{words.future_balance(swap.partner, outcome.balance)}."</b>
      </p>
      if swap.hosting_day is some(own) { <HostingQuestion own={own} instead={edit @instead}/> }
      <label>"Tell them why (optional)" <textarea name="message"></textarea></label>
      <footer>
        <button type="button" on.click={on.close()}>
          "Keep the {words.swap(is_single(swap))}"
        </button>
        <button class="danger">"Cancel {its_days(swap)}"</button>
      </footer>
    </form>
  </dialog.Dialog>
}
