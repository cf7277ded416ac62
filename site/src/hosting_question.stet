// Asks a household that's canceling whether it could still host on its day.
import ../../share/dates
import ../../share/words
import ../../src/hosting { HostingDay, Instead, Waiting }

table label(choice: Instead?) -> Str {
  none               => "We could still host"
  some(:needs_cover) => "We can't host, and we need cover"
  some(:other_plans) => "We can't host, and we have other plans"
}

pub view HostingQuestion(own: HostingDay, edit instead: Instead?) {
  choices: List<Instead?> = [none, :needs_cover, :other_plans]

  // The choice isn't kept on the device, so the dialog always opens with the first.
  <fieldset data-never-store="">
    <legend>"Could you still host on {dates.full(own.day)}?"</legend>
    for i, choice in choices key i {
      <label>
        <input
          type="radio"
          name="hosting"
          checked={@instead == choice}
          disabled={choice is not none and own.other_children > 0}
          on.change={@instead = choice}
        />
        {label(choice)}
      </label>
    }
    <div class="effect muted" role="status">
      if own.other_children > 0 {
        "You're also hosting {words.children(own.other_children)} that day. You can say that you can't host when you cancel the last booking for it."
      } else if @instead is not none {
        "{what_closes(own.waiting)} You can change your answer later, on Your days."
      }
    </div>
  </fieldset>
}

fn what_closes(waiting: Waiting) -> Text {
  counts = [(waiting.proposals, "proposal", "proposals"), (waiting.requests, "request", "requests")]
    .filter(((count, _, _)) => count > 0)
    .map(((count, one, many)) => count.with_noun(one, many))
  if counts.is_empty() { return "No proposal or request will close." }
  "{counts.join(" and ")} for that day will close."
}

expect what_closes(Waiting { proposals: 2, requests: 1 })
  == "2 proposals and 1 request for that day will close."
