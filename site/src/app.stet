// A ventilation console for a simulated office floor.
import widgets/tooltips
import ./console
import ./views/plan { Plan }
import ./views/room_panel { RoomPanel }
import ./views/suspect_table { SuspectTable }
import ./views/top_bar { TopBar }

view Page() {
  <div class="console dark" class.paused={not console.is_running}>
    <TopBar/>
    <main>
      <div class="column">
        <Plan/>
        <SuspectTable/>
      </div>
      <RoomPanel key={console.selected} place={console.selected}/>
    </main>
    <tooltips.Tooltips/>
  </div>
}
