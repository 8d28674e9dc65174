// Earth's track has a stop for each month, so the month says where Earth is. The track is off
// center, and cuts each of the dust's tracks twice.
import ./tracks { Place }

pub table Month | title: Str {
  january       | "January"
  february      | "February"
  march         | "March"
  april         | "April"
  may           | "May"
  june          | "June"
  july          | "July"
  august        | "August"
  september     | "September"
  october       | "October"
  november      | "November"
  december      | "December"
}

pub fn Month.short_title(self) -> Text { @title.first_bytes(3) }

pub fn Month.plus(self, months: Size) -> Month {
  claim Int(result) == (Int(self) + months) % 12

  Month.all[(Int(self) + months) % 12]
}

// A stop that Earth's track shares with one of the dust's. Each takes its name and its day from a
// real shower of that month.
pub data Crossing { place: Place, day: Int, shower: Literal }

pub table crossing(month: Month) -> Crossing? {
  :may      => Crossing { place: Place { track: :slow, stop: 2 }, day: 6, shower: "Eta Aquariids" }
  :june     => Crossing { place: Place { track: :steady, stop: 3 }, day: 27, shower: "Boötids" }
  :july     => Crossing { place: Place { track: :brisk, stop: 3 }, day: 30, shower: "Capricornids" }
  :august   => Crossing { place: Place { track: :swift, stop: 3 }, day: 12, shower: "Perseids" }
  :november => Crossing { place: Place { track: :swift, stop: 7 }, day: 17, shower: "Leonids" }
  :december => Crossing { place: Place { track: :brisk, stop: 11 }, day: 14, shower: "Geminids" }
  :january  => Crossing { place: Place { track: :steady, stop: 17 }, day: 3, shower: "Quadrantids" }
  :february => Crossing { place: Place { track: :slow, stop: 22 }, day: 8, shower: "Centaurids" }
  else      => none
}
