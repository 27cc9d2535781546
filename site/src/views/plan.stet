// The floor plan, on which each room is a button.
import icons { Icon }
import extra/zoomable { Zoomable }
import ../console
import ../rules/airflow { liters }
import ../rules/places { Place }
import ../words
import ./ductwork { Ductwork, damper_at }
import ./fault_picker { icon_of }
import ./geometry { half_corridor, room_depth, room_width, west_wall }

pub view Plan() {
  <section class="panel plan" aria-label="The floor">
    <Zoomable label="Floor plan" most={4.0}>
      <svg viewBox="0 -220 1040 440" role="group" aria-label="Rooms">
        <rect
          class="corridor"
          x={west_wall}
          y={-half_corridor}
          width={6 * room_width}
          height={2 * half_corridor}
        />
        for place in Place.all { <RoomTile place={place}/> }
        <Ductwork floor={console.floor} hides_faults={console.hides_faults}/>
      </svg>
    </Zoomable>
    <ul class="key hint">
      <li><span class="request-key">"▲"</span>" a request for pressure"</li>
      <li class="supply-key">"L/s: air delivered / air wanted"</li>
      <li>"%: how far a damper is told to open"</li>
    </ul>
  </section>
}

view RoomTile(place: Place) {
  live room = console.floor.room(place)

  (left, top) = (geometry.left_of(place), geometry.top_of(place))

  <g
    class="room comfort-{@room.comfort().name}"
    class.excluded={console.floor.is_excluded(place)}
    class.south={not geometry.is_north(place)}
    data-room={place.name}
    role="button"
    tabindex="0"
    aria-label="{place.title}, {words.degrees(@room.temperature)}°, {words.feeling(@room.comfort())}"
    aria-pressed={console.selected == place}
    on.click={console.select(place)}
    on.keydown.enter={console.select(place)}
    on.keydown.space.prevent={console.select(place)}
  >
    <rect x={left + 2} y={top} width={room_width - 4} height={room_depth} rx="6"/>
    <g transform="translate({left + 13} {if geometry.is_north(place) { top } else { top + 80 }})">
      <Readout place={place}/>
    </g>
    <g transform="translate({geometry.middle_of(place)} {geometry.toward(place, damper_at)})">
      <DamperNotes place={place}/>
    </g>
  </g>
}

// What's written on either side of a room's damper.
view DamperNotes(place: Place) {
  live room = console.floor.room(place)

  <text class="command" x="20" y="5">"{@room.command}%"</text>
  if console.floor.is_excluded(place) { <text class="no-vote" x="-64" y="5">"No vote"</text> }
  if not console.hides_faults and @room.fault is some(fault) {
    <g
      class="fault"
      transform="translate(-64 {geometry.toward(place, 25) - 12})"
      data-fault={fault.kind().name}
    >
      <Icon name={icon_of(fault.kind())}/>
    </g>
  }
}

view Readout(place: Place) {
  live room = console.floor.room(place)

  <text class="name" y="24">{place.title}</text>
  <text class="temperature" y="53">
    "{words.degrees(@room.temperature)}°"
    if @room.comfort() != :comfortable { <tspan>" {words.feeling(@room.comfort())}"</tspan> }
  </text>
  <text class="supply" y="73">
    "{liters(console.floor.flow_to(place))} / {liters(@room.wanted())} L/s"
  </text>
  for request in 0..console.floor.requests_from(place) {
    <path class="request" d="M{116 - request * 13} 24h12l-6-11z"/>
  }
}
