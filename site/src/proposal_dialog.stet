// The two dialogs that send a proposal: one for a swap, and one for a single day.
import time { Date }
import widgets/dialog
import widgets/toasts
import ../../share/dates
import ../../share/words
import ../../src/matches { Offer, SingleHost }
import ../../src/rows { Children, Message }
import ../../src/swaps { Terms }

// `day` is the one that we need covered.
pub data Proposing { day: Date, offer: Offer, our_children: Children }
pub data Asking { day: Date, host: SingleHost, our_children: Children }

pub view ProposeDialog(proposing: Proposing, on.close) {
  Proposing { day, offer, our_children } = proposing
  them = offer.household.value

  <ProposalDialog
    label="Propose a swap"
    title="Swap with {them.name}"
    introduction={offer.introduction}
    terms={Terms {
      partner_id: offer.partner_id,
      they_host: day,
      we_host: none,
      our_children,
      their_children: them.children,
    }}
    example="We could do 8:30 to 5:30."
    send_label="Send proposal"
    on.close={on.close()}
  >
    <div class="leg hosting" role="radiogroup" aria-label="The day that you host">
      <small>"You host their {words.children(them.children)}"</small>
      for i, choice in offer.return_days {
        <label>
          <input type="radio" name="we_host" value="{choice.day}" checked={i == 0}/>
          <span><b>{dates.full(choice.day)}</b> " · {choice.reason}"</span>
        </label>
      }
    </div>
  </ProposalDialog>
}

pub view AskDialog(asking: Asking, on.close) {
  Asking { day, host, our_children } = asking
  them = host.household.value

  <ProposalDialog
    label="Ask for a single day"
    title="Ask {them.name} for a single day"
    introduction={host.introduction}
    terms={Terms {
      partner_id: host.id,
      they_host: day,
      we_host: none,
      our_children,
      their_children: them.children,
    }}
    send_label="Send request"
    on.close={on.close()}
  >
    if host.has_given {
      <p>"There's no day in return. This day already counts as given, so it won't count again."</p>
    } else {
      <p>"There's no day in return. Once it's given, it counts one day in their favor."</p>
    }
  </ProposalDialog>
}

// Its children say what there is in return. If they have a field named `we_host`, the day that's
// chosen there is added to the `terms`.
view ProposalDialog(
  label: Str,
  title: Str,
  introduction: Str,
  terms: Terms,
  example: Text? = none,
  send_label: Str,
  on.close,
  children: view(),
) {
  action send(we_host: Date?, message: Message) {
    skip if running

    _ = await Server.swaps.propose(Terms { ..terms, we_host }, message)
    toasts.show("Sent. Nothing is booked until they accept.", kind: :success)
    await on.close()
  }

  <dialog.Dialog aria-label={label} on.close={on.close()}>
    <form on.submit={send(form)}>
      <hgroup>
        <h2>{title}</h2>
        if not introduction.is_blank() { <p>{introduction}</p> }
      </hgroup>
      <div class="leg covered">
        <small>"They host your {words.children(terms.our_children)}"</small>
        <b>{dates.full(terms.they_host)}</b>
      </div>
      children()
      <label>"Message (optional)" <textarea name="message" placeholder={example}></textarea></label>
      <footer>
        <button type="button" on.click={on.close()}>"Cancel"</button>
        <button class="primary">{send_label}</button>
      </footer>
    </form>
  </dialog.Dialog>
}
