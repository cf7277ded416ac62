// Saves an agreed swap's days as a file, for the parent's own calendar.
import browser
import icons { Icon }
import ../../share/calendar_file { Event }
import ../../src/own_swaps { OwnSwap }
import ./swap_terms { label }

pub view CalendarButton(swap: OwnSwap) {
  <button aria-label="Add to calendar: {label(swap)}" on.click={download_days(swap)}>
    <Icon name={icons.calendar_plus}/>"Add to calendar"
  </button>
}

fn download_days(swap: OwnSwap) {
  events = [
    (swap.they_host?.day, "No school: children with {swap.partner}"),
    (swap.we_host?.day, "No school: day off to host {swap.partner}"),
  ].filter_map(((booked, title)) => booked.map(day => Event { id: "{swap.id}-{day}", day, title }))

  Files.download(
    File([calendar_file.write(events, Clock.now())], "swap.ics", type: "text/calendar")
  )
}
