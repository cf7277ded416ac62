// Where a parent picks the day that they'll host in return, and sends a proposal.
import time { Date }
import widgets/dialog
import widgets/toasts
import ../../share/dates
import ../../share/words
import ../../src/matches { Offer }
import ../../src/rows { Children, Message }
import ../../src/swaps { Terms }

// `day` is the one that we need covered.
pub data Proposing { day: Date, offer: Offer, our_children: Children }

pub view ProposeDialog(proposing: Proposing, on.close) {
  live offer = proposing.offer

  action send(we_host: Date, message: Message) {
    skip if running

    terms = Terms {
      partner_id: @offer.partner_id,
      they_host: proposing.day,
      we_host,
      our_children: proposing.our_children,
      their_children: @offer.children,
    }

    _ = await Server.swaps.propose(terms, message)
    toasts.show("Sent. Nothing is booked until they accept.", kind: :success)
    await on.close()
  }

  <dialog.Dialog aria-label="Propose a swap" on.close={on.close()}>
    <form on.submit={send(form)}>
      <hgroup>
        <h2>"Swap with {@offer.name}"</h2>
        if not @offer.introduction.is_blank() { <p>{@offer.introduction}</p> }
      </hgroup>
      <div class="leg covered">
        <small>"They host your {words.children(proposing.our_children)}"</small>
        <b>{dates.full(proposing.day)}</b>
      </div>
      <div class="leg hosting" role="radiogroup" aria-label="The day that you host">
        <small>"You host their {words.children(@offer.children)}"</small>
        for i, choice in @offer.return_days {
          <label>
            <input type="radio" name="we_host" value="{choice.day}" checked={i == 0}/>
            <span><b>{dates.full(choice.day)}</b> " · {choice.reason}"</span>
          </label>
        }
      </div>
      <label>
        "Message (optional)"
        <textarea name="message" placeholder="We could do 8:30 to 5:30."></textarea>
      </label>
      <footer>
        <button type="button" on.click={on.close()}>"Cancel"</button>
        <button class="primary">"Send proposal"</button>
      </footer>
    </form>
  </dialog.Dialog>
}
