// How one of a household's days stands, which decides its color and its words.
import ../../src/days { OwnDay }

pub table DayKind | label: Str     | tone: Literal {
  unsolved        | "Unsolved"     | "unsolved"
  covered         | "Covered"      | "covered"
  hosting         | "Hosting"      | "hosting"
  could_host      | "Could host"   | "offered"
  other_plans     | "Other plans"  | "settled"
  unanswered      | "Not answered" | "unanswered"
}

pub fn kind_of(day: OwnDay) -> DayKind {
  match day.answer {
    none => :unanswered
    some(:needs_cover) => if day.host is none { :unsolved } else { :covered }
    some(:can_host(_)) => if day.guests.is_empty() { :could_host } else { :hosting }
    some(:other_plans) => :other_plans
  }
}
