// The ranked suspects, with what each one's vote costs.
import fields
import extra/data_table { column }
import ../console
import ../rules/controller { most_requests }
import ../rules/costs
import ../rules/places { Place }
import ../rules/suspects { Suspect, ranking_minutes }
import ../words

// A room's bar is full if it has sent all that it can at every vote that the ranking covers.
const most_asked = most_requests * ranking_minutes

pub data Row { rank: Int, place: Place, asked: Int, opening: Int }
pub Row is fields.Fields

fn rows() -> List<Row> {
  suspects.listed(console.session).map(ranked => {
    Suspect { place, asked, opening } = ranked.suspect
    Row { rank: ranked.rank, place, asked, opening }
  })
}

pub view SuspectTable() {
  live columns = [
    column("place", "Room", sortable: false),
    column("asked", "Requests", sortable: false),
    column("opening", "Damper", sortable: false),
    column("comfort", "Feels", numeric: true, has_data: false),
    column("cost", "Vote costs", numeric: true, has_data: false),
  ]
  live table = data_table.table(rows(), row => row.place.name, @columns)

  <section class="panel suspects">
    <header>
      <h2>"Suspects"</h2>
      <p class="hint">"By requests, then damper, over the last {ranking_minutes} minutes"</p>
    </header>
    <data_table.Table table={@table} label="Suspects" cards={false}>
      view cell(row, field) { <Cell row={row} field={field}/> }
    </data_table.Table>
    <p class="hint">
      "A vote's cost is the fan energy that counting it adds over the next two hours. A faulty "
      "room is priced without any other faulty room that would hide that cost."
    </p>
  </section>
}

// On a narrow screen the room's panel is far above the table.
fn show_room(place: Place) {
  console.select(place)
  Window.scroll_into_view("room-title")
}

view Cell(row: Row, field: Str) {
  place = row.place

  match field {
    "place" => {
      <button class="link" aria-current={console.selected == place} on.click={show_room(place)}>
        "{row.rank}. {place.title}"
      </button>
      if console.floor.is_excluded(place) { " " <span class="badge">"No vote"</span> }
    }
    "asked" => {
      <span class="bar">
        <span style.width="{row.asked * 100 / most_asked}%"></span>
      </span>
      <span class="asked">"{row.asked}"</span>
    }
    "opening" => "{row.opening}%"
    "comfort" => {
      room = console.floor.room(place)
      <span class="feels comfort-{room.comfort().name}">
        "{words.degrees(room.temperature)}°"
        if room.comfort() != :comfortable { " {words.feeling(room.comfort())}" }
      </span>
    }
    else => <strong>{words.energy(costs.of_vote(console.floor, place))}</strong>
  }
}
