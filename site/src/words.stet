// How the page words its numbers and states.
import ./rules/faults { Fault, Kind }
import ./rules/places { Place }
import ./rules/room { Comfort, minutes_a_day, opening_hour }

pub fn time_of_day(minute: Int) -> Text {
  since_opening = minute % minutes_a_day
  "{opening_hour + since_opening / 60}:{(since_opening % 60).zero_pad(2)}"
}

pub fn day(minute: Int) -> Text { "Day {minute / minutes_a_day + 1}" }

expect [0, 65, 599, 600].map(time_of_day) == ["8:00", "9:05", "17:59", "8:00"]
expect [599, 600].map(day) == ["Day 1", "Day 2"]

// This rounds as a room's comfort does. By itself, `to_fixed` would show a comfortable 20.45 as
// 20.4, which is cold.
pub fn degrees(temperature: F64) -> Text { temperature.round_to(1).to_fixed(1) }

expect [20.44, 20.45, 22.0].map(degrees) == ["20.4", "20.5", "22.0"]

pub table feeling(comfort: Comfort) -> Str {
  :cold        => "Cold"
  :comfortable => "Comfortable"
  :warm        => "Warm"
  :hot         => "Hot"
}

// No discomfort is worded as another, or as comfort.
claim every a: Comfort {
  every b: Comfort { a == b or feeling(a) != feeling(b) }
}

expect Comfort.all.map(feeling) == ["Cold", "Comfortable", "Warm", "Hot"]

// The start of a sentence about some rooms.
pub fn subject(places: [Place]) -> Text {
  match places {
    [only] => "{only.title} is"
    [first, second] => "{first.title} and {second.title} are"
    else => "{places.size} rooms are"
  }
}

expect subject([:legal, :sales]) == "Legal and Sales are"
expect subject([:legal, :sales, :studio]) == "3 rooms are"

pub fn energy(watt_hours: Int) -> Text { "{watt_hours.with_commas()} Wh" }

pub fn price(watt_hours: Int) -> Text {
  if watt_hours < 0 { "saves {energy(-watt_hours)}" } else { "costs {energy(watt_hours)}" }
}

expect [-3, 0, 1200].map(price) == ["saves 3 Wh", "costs 0 Wh", "costs 1,200 Wh"]

pub fn fault(found: Fault) -> Text {
  match found {
    :stuck(opening) => "a damper stuck {opening}% open"
    :crushed(lost) => "a duct crushed by {lost}%"
    :heater(watts) => "a {watts.with_commas()} W heater"
  }
}

expect fault(:stuck(30)) == "a damper stuck 30% open"
expect fault(:crushed(80)) == "a duct crushed by 80%"
expect fault(:heater(1800)) == "a 1,800 W heater"

pub table repair(kind: Kind) -> Str {
  :stuck   => "Free the damper"
  :crushed => "Replace the duct"
  :heater  => "Remove a heater"
}
