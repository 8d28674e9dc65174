// The three friends. Each is promised one of a puzzle's nights, in this order.
import ./picture/brush { Color, rgb }
import ./rules/earth { Crossing, Month, crossing }

pub table Friend | title: Str | color: Color {
  mira           | "Mira"     | rgb(255, 134, 184)
  theo           | "Theo"     | rgb(104, 232, 184)
  juno           | "Juno"     | rgb(255, 222, 102)
}

// Every sky can be won, so each of its nights is in a month that has a crossing.
fn promised_crossing(month: Month) -> Crossing {
  crossing(month) else panic("a night is only promised at a crossing")
}

// The date of a promised month's shower, such as "August 12".
pub fn shower_date(month: Month) -> Text { "{month.title} {promised_crossing(month).day}" }

pub fn shower_name(month: Month) -> Literal { promised_crossing(month).shower }
