// Where a parent asks for a single day.
import time { Date }
import widgets/dialog
import widgets/toasts
import ../../share/dates
import ../../share/words
import ../../src/matches { SingleHost }
import ../../src/rows { Children, Message }
import ../../src/swaps { Terms }

pub data Asking { day: Date, host: SingleHost, our_children: Children }

pub view AskDialog(asking: Asking, on.close) {
  live host = asking.host

  action send(message: Message) {
    skip if running

    terms = Terms {
      partner_id: @host.id,
      they_host: asking.day,
      we_host: none,
      our_children: asking.our_children,
      their_children: @host.children,
    }

    _ = await Server.swaps.propose(terms, message)
    toasts.show("Sent. Nothing is booked until they accept.", kind: :success)
    await on.close()
  }

  <dialog.Dialog aria-label="Ask for a single day" on.close={on.close()}>
    <form on.submit={send(form)}>
      <hgroup>
        <h2>"Ask {@host.name} for a single day"</h2>
        if not @host.introduction.is_blank() { <p>{@host.introduction}</p> }
      </hgroup>
      <div class="leg covered">
        <small>"They host your {words.children(asking.our_children)}"</small>
        <b>{dates.full(asking.day)}</b>
      </div>
      if @host.has_given {
        <p>
          "There's no day in return. This day already counts as given, so it won't count again."
        </p>
      } else {
        <p>"There's no day in return. Once it's given, it counts one day in their favor."</p>
      }
      <label>"Message (optional)" <textarea name="message"></textarea></label>
      <footer>
        <button type="button" on.click={on.close()}>"Cancel"</button>
        <button class="primary">"Send request"</button>
      </footer>
    </form>
  </dialog.Dialog>
}
