// Dates for postmarks and birthdays. The game starts on January 1, and has no leap years.
import ./space { ticks_per_day }

const months: [(Str, Int); 12] = [
  ("Jan", 31),
  ("Feb", 28),
  ("Mar", 31),
  ("Apr", 30),
  ("May", 31),
  ("Jun", 30),
  ("Jul", 31),
  ("Aug", 31),
  ("Sep", 30),
  ("Oct", 31),
  ("Nov", 30),
  ("Dec", 31),
]

// Days are counted from 0.
pub fn day_of(tick: Size) -> Size { tick / ticks_per_day }

pub fn date(day: Size) -> Text {
  var days_left = day % 365
  for (month, length) in months {
    if days_left < length { return "{month} {days_left + 1}" }
    days_left -= length
  }

  panic("the months add up to 365 days")
}

test date {
  0   => "Jan 1"
  58  => "Feb 28"
  59  => "Mar 1"
  364 => "Dec 31"
  365 => "Jan 1"
}
