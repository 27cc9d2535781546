// The browser's slider, less its habit of moving under a finger that only means to scroll.
import browser

// A finger that has gone fewer pixels than this hasn't shown which way it's going.
const telling_distance = 8.0

type Finger = lifted | landed(x: F64, y: F64) | dragging | scrolling

fn finger_position(event: BasicEvent) -> (F64, F64)? {
  touch = try browser.event_of(event.handle)?.as<TouchEvent>()?.target_touches.first()
  (touch.client_x, touch.client_y)
}

// The browser moves the knob as soon as a finger lands, before it knows whether the page will
// scroll. So a finger is heard only once it has set off sideways.
pub view Slider(setting: Int, on.slide: Int, ...input) {
  var finger = Finger.lifted

  fn follow(x: F64, y: F64) {
    :landed(from_x, from_y) = @finger else return
    (sideways, upright) = ((x - from_x).abs(), (y - from_y).abs())
    if max(sideways, upright) < telling_distance { return }
    @finger = if sideways > upright { :dragging } else { :scrolling }
  }

  <input
    type="range"
    value={setting}
    on.touchstart={if finger_position(event) is some((x, y)) { @finger = :landed(x, y) }}
    on.touchmove={if finger_position(event) is some((x, y)) { follow(x, y) }}
    on.touchend={@finger = :lifted}
    on.touchcancel={@finger = :lifted}
    on.input={if @finger is :lifted | :dragging { on.slide(value) }}
    ...
  />
}
