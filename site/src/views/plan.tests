import test_tabs { css }
import ../helpers { open_paused, opening_session, shown, tile }

with test_tabs

test "each room shows its own readings" {
  tab = open_paused()
  floor = opening_session().floor
  for i, room in floor.rooms {
    (gets, wants) = (F64(floor.air.flow.rooms[i]) / 1000.0, F64(room.wanted()) / 1000.0)
    expect tab.texts(tile(room.place, ".name")) == [room.place.title]
    expect tab.texts(tile(room.place, ".supply"))
      == ["{gets.to_fixed(0)} / {wants.to_fixed(0)} L/s"]
    expect tab.texts(tile(room.place, ".command")) == ["{room.command}%"]
  }

  expect tab.texts(tile(:boardroom, ".temperature")) == ["27.2° Hot"]
  expect tab.texts(tile(:library, ".temperature")) == ["22.0°"]
  expect tab.count(css(".request")) == 3 and tab.count(tile(:boardroom, ".request")) == 3
  expect tab.attribute(css("[data-outlet=boardroom] .blade"), "transform") == "rotate(22)"
  expect shown(tab, ".fan text") == ["400 Pa", "1,414 L/s"]
}

test "each duct is as wide as the air in it, at 50 L/s to the unit" {
  tab = open_paused()

  // These are the trunk, its first two branches, and the boardroom's own duct.
  for (path, width) in [
    ("M56 0H274", "28.1"), ("M274 0V-34", "5"), ("M274 0V34", "5.5"), ("M578 -34H654V-94", "1.5"),
  ] {
    expect tab.attribute(css(".air[d='{path}']"), "stroke-width") == width
  }
}

test "a room is chosen by a click or by the keyboard, even when the plan is zoomed" {
  tab = open_paused()
  expect not tab.bounding_box("Zoom in").overlaps(tab.bounding_box(tile(:director)))
  tab.click(tile(:director))
  expect shown(tab, ".room[aria-pressed=true] .name") == ["Director"]
  tab.press_in(tile(:legal), "enter")
  expect shown(tab, ".room[aria-pressed=true] .name") == ["Legal"]
  tab.click("Zoom in")
  tab.click(tile(:support, ".command"))
  expect shown(tab, ".room[aria-pressed=true] .name") == ["Support"]
}
