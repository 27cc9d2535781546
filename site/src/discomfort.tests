// An excluded room still shows its discomfort, in each place where the page shows a room.
import test_tabs { BrowserTab, css }
import ./helpers {
  open_new_day, open_paused, opening_session, run_for, shown, skip_hours, stick, tile,
}
import ./rules/floor { Floor }
import ./rules/places { Percent, Place }

with test_tabs

// Where each room's damper is stuck, and how that leaves the room feeling.
const cases: List<(Place, Percent, Text)> = [
  (:reception, 100, "Cold"),
  (:accounts, 35, "Warm"),
  (:library, 20, "Hot"),
  (:boardroom, 100, "Cold"),
  (:legal, 35, "Warm"),
  (:studio, 20, "Hot"),
  (:kitchen, 100, "Cold"),
  (:sales, 35, "Warm"),
  (:support, 25, "Hot"),
  (:print_room, 100, "Cold"),
  (:classroom, 30, "Warm"),
  (:director, 25, "Hot"),
]

// Sticks every damper for two hours, and then excludes every room for five minutes. It does that on
// the page and on a floor of its own, which it returns.
fn exclude_faulty_rooms(tab: BrowserTab) -> Floor {
  var session = opening_session()
  for (place, opening, _) in cases {
    stick(tab, place, opening)
    session.set_fault(place, :stuck(opening))
  }

  skip_hours(tab, 2)
  session.run(120)
  for place in Place.all {
    tab.click(tile(place))
    tab.click("Exclude from the vote")
    session.set_excluded(place, true)
  }

  run_for(tab, 5)
  session.run(5)
  session.floor
}

test "every excluded room says how it feels on its tile, in its row and in its panel" {
  set_time_limit(180s)
  tab = open_paused()
  floor = exclude_faulty_rooms(tab)
  expect tab.count(css(".room.excluded")) == 12
  for width in [1280, 360] {
    tab.resize(width, 800)
    for (place, _, word) in cases {
      degrees = floor.room(place).temperature.to_fixed(1)
      expect tab.texts(tile(place, ".temperature")) == ["{degrees}° {word}"]
      expect tab.name_of(tile(place)) == "{place.title}, {degrees}°, {word}"
      expect is_word_in_the_clear(tab, place)

      expect tab.has_text(css(".suspects tbody tr", showing: place.title), "{degrees}° {word}")
      tab.click(tile(place))
      expect shown(tab, ".room-panel .comfort") == ["{degrees} °C · {word}"]
    }
  }
}

// Whether the word for a room's discomfort is inside its tile, and under none of its requests.
fn is_word_in_the_clear(tab: BrowserTab, place: Place) -> Bool {
  word = tab.bounding_box(tile(place, ".temperature tspan"))
  walls = tab.bounding_box(tile(place, "> rect"))
  requests = tile(place, ".request")
  walls.x <= word.x < word.x + word.width <= walls.x + walls.width
    and walls.y <= word.y < word.y + word.height <= walls.y + walls.height
    and (tab.count(requests) == 0
      or not tab.bounding_boxes(requests).any(box => box.overlaps(word)))
}

test "the headline names an excluded room that's only cold, or only warm" {
  (opening, word) = each((100, "Cold"), (40, "Warm"))
  tab = open_new_day()
  for target in [tile(:sales), "Exclude from the vote"] { tab.click(target) }
  stick(tab, :sales, opening)
  skip_hours(tab, 2)
  expect tab.texts(tile(:sales, ".temperature tspan")) == [word]
  expect shown(tab, ".headline > *") == [
    "Sales is uncomfortable",
    "Taking a room's vote away saves fan energy, but it doesn't repair the room.",
  ]
}
