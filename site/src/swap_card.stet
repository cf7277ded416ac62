// A proposal, or an agreed swap or single day, with what this household can do about it.
import icons { Icon }
import widgets/toasts
import ../../share/dates
import ../../share/words
import ../../src/contacts { Details }
import ../../src/own_swaps { Leg, OwnSwap }
import ../../src/swaps
import ./calendar_button { CalendarButton }
import ./cancel_dialog { CancelButton }
import ./household_badge { HouseholdBadge }
import ./swap_terms { first_day, is_single, its_days, its_days_are, label }

pub view SwapCard(swap: OwnSwap) {
  <article class="card swap">
    <HouseholdBadge
      name={swap.partner}
      adults={swap.partner_adults}
      children={swap.partner_children}
    />
    <div class="terms">
      <Legs swap={swap}/>
      if swap.deadline is some(deadline) {
        <p class="deadline"><Icon name={icons.clock}/>{deadline}</p>
      }
      if swap.stage is :ours_to_answer and not swap.partner_introduction.is_blank() {
        <p class="muted">{swap.partner_introduction}</p>
      }
      if swap.message is some(remark) {
        <p class="remark">
          <Icon name={icons.message_circle}/>
          if remark.is_ours { "You: “{remark.text}”" } else { "“{remark.text}”" }
        </p>
      }
      if swap.stage is :agreed(_) { <ContactDetails details={swap.contact else Details {}}/> }
    </div>
    <div class="buttons"><Buttons swap={swap}/></div>
  </article>
}

view Legs(swap: OwnSwap) {
  <div class="legs" class.we-start={swap.we_host?.day == first_day(swap)}>
    if swap.they_host is some(leg) {
      <LegBox leg={leg} host="They" whose="your" tone="covered"/>
    }
    if swap.we_host is some(leg) {
      <LegBox leg={leg} host="You" whose="their" tone="hosting"/>
    }
    if is_single(swap) {
      <div class="leg">
        <small>"Single day"</small><span class="muted">"There's no day in return."</span>
      </div>
    }
  </div>
}

view LegBox(leg: Leg, host: Str, whose: Str, tone: Literal) {
  live verb = if leg.is_given { "hosted" } else { "host" }

  <div class="leg {tone}" class.passed={leg.is_given}>
    <small>"{host} {@verb} {whose} {words.children(leg.children)}"</small>
    <b>{dates.full(leg.day)}</b>
    <span class="muted">{leg.reason}</span>
  </div>
}

view Buttons(swap: OwnSwap) {
  match swap.stage {
    :ours_to_answer => <AnswerButtons swap={swap}/>
    :theirs_to_answer => <WithdrawButton swap={swap}/>
    :agreed(if_canceled) => {
      <CalendarButton swap={swap}/>
      <CancelButton swap={swap} outcome={if_canceled}/>
    }
    :done | :ended(_) => {}
  }
}

view ContactDetails(details: Details) {
  if details == Details {} {
    <p class="muted">"They haven't added their contact details yet."</p>
  } else {
    <dl class="contact">
      <Detail label="Phone" text={details.phone}/>
      <Detail label="Address" text={details.address}/>
      <Detail label="Care notes" text={details.care_notes}/>
    </dl>
  }
}

view Detail(label: Str, text: Str) {
  if not text.is_blank() {
    <dt>{label}</dt>
    <dd>{text}</dd>
  }
}

view AnswerButtons(swap: OwnSwap) {
  <button
    class="primary"
    aria-label="Accept {label(swap)}"
    on.click={
      await Server.swaps.accept(swap.id)
      toasts.show("Agreed. {its_days_are(swap)} booked.", kind: :success)
    }
  >
    "Accept {its_days(swap)}"
  </button>
  <button aria-label="Decline {label(swap)}" on.click={await Server.swaps.decline(swap.id)}>
    "Decline"
  </button>
}

view WithdrawButton(swap: OwnSwap) {
  <button aria-label="Withdraw from {label(swap)}" on.click={await Server.swaps.withdraw(swap.id)}>
    "Withdraw"
  </button>
}
