// The three friends. Each is promised one of a puzzle's nights, in this order.
import ./picture/brush { Color, rgb }
import ./rules/earth { Month, crossing }

pub table Friend | title: Str | color: Color {
  mira           | "Mira"     | rgb(255, 134, 184)
  theo           | "Theo"     | rgb(104, 232, 184)
  juno           | "Juno"     | rgb(255, 222, 102)
}

// The date of the month's shower, such as "August 12".
pub fn shower_date(month: Month) -> Text {
  if crossing(month) is some(shared) { "{month.title} {shared.day}" } else { month.title }
}
