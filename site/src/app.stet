// A ventilation console for a simulated office floor.
import widgets/shortcuts
import widgets/tooltips
import ./console
import ./views/call_bar { CallBar }
import ./views/diagnosis { DebriefDialog }
import ./views/help { Help, Shortcut, commands }
import ./views/job_dialog { JobDialog }
import ./views/plan { Plan }
import ./views/report { ReportDialog }
import ./views/room_panel { RoomPanel }
import ./views/summary { Figures, Headline }
import ./views/suspect_table { SuspectTable }
import ./views/top_bar { TopBar }
import ./views/trend { Trend }
import ./views/vote_panel { VotePanel }

view Page() {
  var listener = shortcuts.Listener()
  var shows_help = false
  var shows_jobs = false

  fn show_help() {
    console.pause_call()
    @shows_help = true
  }

  fn run(shortcut: Shortcut) {
    match shortcut {
      :pause => console.toggle_running()
      :skip_hour => console.skip_hour()
      :exclude => console.toggle_excluded(console.selected)
      :help => show_help()
    }
  }

  <div
    class="console dark"
    class.paused={not console.is_running}
    on.keydown={if @listener.press(event, commands) is some(shortcut) { run(shortcut) }}
  >
    <TopBar on.help={show_help()} on.service_call={@shows_jobs = true}/>
    if console.activity is :service_call(call) { <CallBar call={call}/> }
    if console.is_link_damaged {
      <p class="alert warning" role="alert">
        "This job's link is damaged, so the ordinary page has opened. Ask for the link again."
      </p>
    }
    <main>
      <div class="column">
        <div class="summary"><Headline/><Figures/></div>
        <Plan/>
        <div class="evidence"><SuspectTable/><Trend/></div>
      </div>
      <div class="column">
        <RoomPanel key={console.selected} place={console.selected}/>
        <VotePanel/>
      </div>
    </main>
    if console.debrief is some(debrief) { <DebriefDialog debrief={debrief}/> }
    if @shows_help { <Help on.close={@shows_help = false}/> }
    if @shows_jobs { <JobDialog on.close={@shows_jobs = false}/> }
    if console.report is some(report) { <ReportDialog report={report}/> }
    <tooltips.Tooltips/>
  </div>
}
