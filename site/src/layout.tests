// Nothing in the suspects' table or the room's panel is cut off, from 320 pixels up.
import test_tabs { BrowserTab, css }
import ./helpers { open_paused, shown, tile }
import ./rules/places { Place }

with test_tabs

// A panel's border and padding, less half a pixel for rounding.
const inset = 16.5

// Whether some parts of a panel are within its padding, with nothing spilling out of them.
fn fits(tab: BrowserTab, panel: Str, parts: Str) -> Bool {
  frame = tab.bounding_box(css(panel))
  target = css("{panel} :is({parts})")
  boxes = tab.bounding_boxes(target).filter(box => box.width > 0.0)
  not boxes.is_empty()
    and boxes.all(
      box => frame.x + inset <= box.x and box.x + box.width <= frame.x + frame.width - inset
    )
    and not tab.overflows_horizontally(target)
}

fn table_fits(tab: BrowserTab) -> Bool { fits(tab, ".suspects", "table, th, td") }

fn controls_fit(tab: BrowserTab) -> Bool { fits(tab, ".room-panel", "button, input, label, dl") }

fn stick(tab: BrowserTab, place: Place, opening: Int) {
  tab.click(tile(place))
  tab.click("Stick the damper")
  tab.type("Stuck opening", "{opening}")
}

test "a small phone shows the whole of a warm room's row, with or without its vote" {
  tab = open_paused()
  tab.resize(each(320, 360), 800)
  stick(tab, :support, 30)
  tab.click("Skip an hour")
  row = ".suspects tbody tr:nth-child(2) > *"
  expect shown(tab, row) == ["2. Support", "90", "25.5° Warm", "1,012 Wh"]
  expect table_fits(tab)
  tab.click("Exclude from the vote")
  expect shown(tab, row) == ["2. Support No vote", "90", "25.5° Warm", "1,012 Wh"]
  expect table_fits(tab) and not tab.overflows_horizontally(css("html"))
}

test "a small phone keeps the test buttons within the room's panel" {
  tab = open_paused()
  tab.resize(320, 800)
  expect controls_fit(tab)
}
