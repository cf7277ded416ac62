// Where a household answers for each closure.
import icons { Icon }
import time { Date }
import widgets/dialog
import ../../share/dates
import ../../share/words
import ../../src/days { OwnDay }
import ../../src/rows { Answer, Places }
import ./date_tile { DateTile }
import ./layout { Shell }

view DaysScreen() at "/days" in Shell {
  live days = await Server.days.mine()
  live unanswered = @days.count(day => day.answer is none)
  live usual_places: Places = @days.filter_map(day => places_in(day.answer)).last() else 2

  <title>"Your days"</title>
  <header>
    <hgroup>
      <h1>"Your days"</h1>
      <p>
        "Say how many extra children you could take on each day. If you can't host, say whether you need cover. You're only committed once a swap or a single day is agreed."
      </p>
    </hgroup>
    if @unanswered > 0 {
      <span class="badge warning">"{@unanswered.with_noun("day", "days")} to answer"</span>
    } else if not @days.is_empty() {
      <span class="badge success">"All answered"</span>
    }
  </header>
  if @days.is_empty() {
    <p class="empty">
      "No closures are listed yet. They'll appear here when an organizer adds them."
    </p>
  }
  <ul class="day-rows">
    for day in @days { <DayRow own={day} usual_places={@usual_places}/> }
  </ul>
}

fn places_in(answer: Answer?) -> Places? {
  if answer is some(:can_host(places)) { places } else { none }
}

view DayRow(own: OwnDay, usual_places: Places) {
  // A choice shows at once, and goes back if the server refuses it.
  live pending = Server.days.set_answer.pending_for(own.day)?.answer
  live answer = if @pending is none { own.answer } else { @pending }
  live places = places_in(@answer)
  live taken = own.guests.sum(guest => guest.children)

  <li>
    <DateTile day={own.day}/>
    <div class="about"><b>{own.reason}</b></div>
    <div class="answer">
      if @places is some(offered) {
        <PlacesField day={own.day} places={offered} taken={@taken}/>
        <small class="muted free">"{words.places(offered - @taken)} free"</small>
      }
      if own.host is some(host) {
        <a class="pill covered" href="/swaps">"Covered by {host}"</a>
      } else if @taken > 0 {
        <a class="pill hosting" href="/swaps">"Hosting {words.children(@taken)}"</a>
      } else {
        <div class="choices" role="group" aria-label={dates.short(own.day)}>
          <Choice own={own} answer={:can_host(@places else usual_places)} chosen={@answer}/>
          <Choice own={own} answer={:needs_cover} chosen={@answer}/>
          <Choice own={own} answer={:other_plans} chosen={@answer}/>
        </div>
      }
    </div>
  </li>
}

view Choice(own: OwnDay, answer: Answer, chosen: Answer?) {
  action choose() {
    skip if running

    if chosen == answer { return }
    if own.proposals > 0 {
      detail = "That closes {own.proposals.with_noun("proposal", "proposals")} for this day."
      is_sure = await dialog.confirm("Change your answer?", detail: detail, accept: "Change it")
      if not is_sure { return }
    }

    Server.days.set_answer(own.day, answer)
  }

  (label, icon) = match answer {
    :can_host(_) => ("We could host", icons.house)
    :needs_cover => ("We need cover", icons.briefcase)
    :other_plans => ("Other plans", icons.sun)
  }

  <button
    class.hosting={answer is :can_host(_)}
    class.unsolved={answer is :needs_cover}
    aria-label="{label} on {dates.short(own.day)}"
    aria-pressed={chosen == answer}
    on.click={choose()}
  >
    <Icon name={icon}/>
    {label}
  </button>
}

view PlacesField(day: Date, places: Places, taken: Int) {
  <select
    aria-label="Places offered on {dates.short(day)}"
    value={places}
    on.change={Server.days.set_answer(day, :can_host(value))}
  >
    for count in 1..=12 {
      <option value="{count}" disabled={count < taken}>"{words.places(count)} offered"</option>
    }
  </select>
}
