import test_tabs { BrowserTab, css }
import ../helpers { open_paused, opening_session, shown, skip_hours }
import ../rules/controller { Ballot }

fn drawn(tab: BrowserTab, line: Str) -> List<Text> {
  text = tab.attribute(css(".trend {line}"), "points") else ""
  text.split(' ').list().map(point => "{point}")
}

test "a spell covers the minutes in which a room sent just that many requests" {
  history = [0, 1, 1, 2, 0, 1].map(requests => {
    Sample {
      minute: 0,
      pressure: 0,
      twin_pressure: 0,
      ballots: [Ballot { place: :legal, requests }],
    }
  })

  expect [1, 2, 3].map(count => spells(history, :legal, count)) == ["M0 0H2M4 0H5", "M2 0H3", ""]
}

test "each line is drawn from its own floor's pressure" with test_tabs {
  tab = open_paused()
  (actual, twin) = (drawn(tab, ".pressure"), drawn(tab, ".reference"))
  expect actual.size == 181 and actual[0] == "0,54" and actual[180] == "180,0"
  expect drawn(tab, ".waste")[180..182] == [actual[180], twin[180]]
  for minute, sample in opening_session().history {
    expect actual[minute] == "{minute},{(120.0 - 0.3 * F64(sample.pressure)).round_to(1)}"
    expect twin[minute] == "{minute},{(120.0 - 0.3 * F64(sample.twin_pressure)).round_to(1)}"
  }
}

test "the chart scrolls once it has four hours" with test_tabs {
  tab = open_paused()
  skip_hours(tab, 3)
  expect shown(tab, ".hour") == ["10:00", "11:00", "12:00", "13:00", "14:00"]
  expect tab.attribute(css(".hour", text: "11:00"), "x") == "25%"
  expect tab.attribute(css("[data-lane=boardroom] .spell:last-child"), "d") == "M0 0H240"
  expect tab.attribute(css("[data-lane=legal] .spell:last-child"), "d") == ""
}
