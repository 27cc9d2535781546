// A ventilation console for a simulated office floor.
import widgets/tooltips
import ./console
import ./views/diagnosis { DebriefDialog }
import ./views/plan { Plan }
import ./views/room_panel { RoomPanel }
import ./views/summary { Figures, Headline }
import ./views/suspect_table { SuspectTable }
import ./views/top_bar { TopBar }
import ./views/trend { Trend }
import ./views/vote_panel { VotePanel }

view Page() {
  <div class="console dark" class.paused={not console.is_running}>
    <TopBar/>
    <main>
      <div class="column">
        <div class="summary"><Headline/><Figures/></div>
        <Plan/>
        <div class="evidence"><SuspectTable/><Trend/></div>
      </div>
      <div class="column">
        <RoomPanel key={console.selected} place={console.selected}/>
        <VotePanel/>
      </div>
    </main>
    if console.debrief is some(debrief) { <DebriefDialog debrief={debrief}/> }
    <tooltips.Tooltips/>
  </div>
}
