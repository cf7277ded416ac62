// The rows that the server saves. A form shows the message that follows each `where`.

pub type UserName = Text
  where not it.is_blank() and it.char_count() <= 100, "Enter a name of up to 100 characters."

// ## The school

pub type SchoolName = Text
  where not it.is_blank() and it.char_count() <= 80, "Enter a name of up to 80 characters."

// `zone` is a time zone's name, such as "America/Chicago".
pub data School { name: SchoolName, zone: Text }

pub type Reason = Text
  where not it.is_blank() and it.char_count() <= 60, "Give a reason of up to 60 characters."

pub data Closure { reason: Reason }

// ## Households

pub type HouseholdName = Text
  where not it.is_blank() and it.char_count() <= 40, "Enter a name of up to 40 characters."

pub type Children = Int where 1 <= it <= 10, "Enter a number from 1 to 10."
pub type Introduction = Text where it.char_count() <= 300, "Keep this to 300 characters."

// A household is never deleted, since other households' swaps name it.
pub type Standing = waiting | admitted | removed

pub data Household {
  name: HouseholdName,
  children: Children,
  introduction: Introduction,
  standing: Standing,
}

pub data Parent { household: Text }

// ## Answers

// How many children a household could take, on top of its own.
pub type Places = Int where 1 <= it <= 12, "Offer from 1 to 12 places."

// A household that can't host either needs cover, or has made other plans.
pub type Answer = can_host(places: Places) | needs_cover | other_plans

pub data Mark { answer: Answer }
