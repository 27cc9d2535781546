// A plot of the air that came through a damper, against the opening that it was told to take.
import ../rules/findings { Reading }
import ../rules/places { Percent }
import ../rules/room { passed_share }

fn x_of(opening: Int) -> Int { 42 + opening * 3 }

// The scale is logarithmic, since on an even one a badly crushed duct looks as flat as a stuck
// damper.
fn y_of(share: F64) -> F64 { (10.0 - share.log10() * 110.0).round_to(1) }

fn sound_points(minimum: Percent) -> Text {
  var points = List<Text>()
  for opening in minimum..=100 by 5 { points.push("{x_of(opening)},{y_of(passed_share(opening))}") }
  points.join(" ")
}

pub view ResponseCurve(readings: List<Reading>, minimum: Percent) {
  <svg
    class="chart response"
    viewBox="0 0 360 144"
    role="img"
    aria-label="Air against the damper's opening"
  >
    for percent in [10, 25, 50, 100] {
      y = y_of(F64(percent) / 100.0)
      <path class="grid-line" d="M{x_of(0)} {y}H{x_of(100)}"/>
      <text x={x_of(0) - 7} y={y + 4.0} text-anchor="end">"{percent}%"</text>
    }
    <text x={x_of(2)} y="26">"Air let through"</text>
    <text x={x_of(minimum)} y="138" text-anchor="middle">"{minimum}%"</text>
    <text x={x_of(60)} y="138" text-anchor="middle">"Damper told"</text>
    <text x={x_of(100)} y="138" text-anchor="middle">"100%"</text>
    <polyline class="reference" points={sound_points(minimum)}/>
    <text class="reference-name" x={x_of(100)} y="34" text-anchor="end">"A sound room"</text>
    <polyline
      class="measured"
      points={readings.map(it => "{x_of(it.command)},{y_of(it.share)}").join(" ")}
    />
    for reading in readings key reading.command {
      <circle cx={x_of(reading.command)} cy={y_of(reading.share)} r="4"/>
    }
  </svg>
}

fn as_percent(share: F64) -> Text { "{(share * 100.0).to_fixed(0)}%" }

// The same plot for a screen reader, which has no finding to go by during a service call.
pub view ReadingList(readings: List<Reading>) {
  <ul class="sr-only readings" aria-label="Readings">
    for reading in readings key reading.command {
      <li>
        "Told {reading.command}%, it let {as_percent(reading.share)} of the air through. "
        "A sound room lets {as_percent(passed_share(reading.command))}."
      </li>
    }
    if readings.is_empty() { <li>"No readings yet."</li> }
  </ul>
}
