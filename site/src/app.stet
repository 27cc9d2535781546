// A ventilation console for a simulated office floor.
import ./console
import ./views/plan { Plan }
import ./views/top_bar { TopBar }

view Page() {
  <div class="console dark" class.paused={not console.is_running}>
    <TopBar/>
    <main>
      <Plan/>
    </main>
  </div>
}
