// The date and the hour at the school, which every rule about time goes by.
import time { Date, TimeOfDay }
import tzdata
import ./rows { School }

// A moment, and what the school's calendar and clock show then.
pub data SchoolTime { moment: Moment, today: Date, clock: TimeOfDay }

// This goes by UTC until the school's time zone has been set.
pub fn time_at(school: School?, moment: Moment) -> SchoolTime {
  // With a claim to go by, a proof doesn't search through the code that reads a time zone.
  claim result.moment == moment

  match tzdata.load(school?.zone else "UTC")?.to_local(moment) {
    some(local) => SchoolTime { moment, today: local.date, clock: local.time }
    none => SchoolTime { moment, today: time.date(moment), clock: time.time_of_day(moment) }
  }
}

pub fn today(school: School?, now: Moment) -> Date { time_at(school, now).today }
