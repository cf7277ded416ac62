// Whom a household owes, and who owes it.
import calls { Seen }
import time { Date }
import unicode
import server/backend { Now, Staff, Tx, User }
import ./access
import ./access { Admitted }
import ./board
import ./booking
import ./debts
import ./rows { Cause, Credit }
import ./school_clock
import ./state { State }

// One of the days that a balance adds up. `is_ours` says that it's in our favor.
pub data Source { day: Date, cause: Cause, is_ours: Bool }

// `days` is how many they owe us, and is negative if we owe them. Only then are we shown their
// `unsolved` days, on which we could pay one back.
pub data Balance {
  key id: Text,
  name: Text,
  adults: List<Text>,
  children: Int,
  is_in: Bool,
  days: Int,
  sources: List<Source>,
  unsolved: List<Date>,
}

export query list(user: User, db: State, now: Now) -> List<Balance> {
  describe_all(db, access.admitted_home(db, user), school_clock.today(db.school, now))
}

// Leaves out those that are square, and starts with the ones that we owe.
pub fn describe_all(db: State, home: Admitted, today: Date) -> List<Balance> {
  debts.by_household(db, home.id, today)
    .map((id, credits) => describe(db, home, id, credits, today))
    .filter(it => it.days != 0)
    .sorted_by(it => (it.days > 0, unicode.lower(it.name)))
}

fn describe(db: State, home: Admitted, id: Str, credits: [Credit], today: Date) -> Balance {
  (them, days) = (db.household(id), debts.balance(db, home.id, id, today))
  is_in = them.standing is :admitted
  sources = credits.map(it => Source { day: it.day, cause: it.cause, is_ours: it.to == home.id })
  Balance {
    id,
    name: them.name,
    adults: db.adults_names(id),
    children: them.children,
    is_in,
    days,
    sources: sources.sorted_by(it => it.day),
    unsolved: if is_in and days < 0 { board.unsolved_days(db, id, today) } else { [] },
  }
}

// `days` is how many that household owes us.
pub data Debt { household_id: Text, days: Int }

// If two adults both press, having seen the same debt, only one day is let off.
export mutation let_off(user: User, edit db: State, edit tx: Tx, seen: Seen<Debt>) {
  (home, now) = (access.admitted_home(db, user), school_clock.time_at(db.school, tx.now))
  household_id = seen.value.household_id
  days = debts.balance(db, home.id, household_id, now.today)
  if days <= 0 { fail calls.invalid("That household doesn't owe you a day.") }
  seen.check_unchanged(
    Debt { household_id, days },
    message: "What they owe you has just changed. Check it, and try again if you still want to.",
  )
  db.let_offs.insert(tx.new_id(), Credit {
    to: household_id,
    from: home.id,
    day: now.today,
    cause: :let_off,
  })

  booking.close_blocked_proposals(edit db, now)
}

// ## For organizers

// What a household owes to one doesn't offset what another owes it.
pub data Totals { key id: Text, name: Text, children: Int, owing: Int, owed: Int }

// Leaves out the households that are square with everyone.
export query totals(_: Staff, db: State, now: Now) -> List<Totals> {
  today = school_clock.today(db.school, now)
  db.households.all().to_list().filter_map(((id, household)) => {
    days = debts.balances(db, id, today).values()
    (owing, owed) = (days.sum(it => max(0, -it)), days.sum(it => max(0, it)))
    if owing == 0 and owed == 0 { return none }
    Totals { id, name: household.name, children: household.children, owing, owed }
  })
}
