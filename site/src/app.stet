import widgets/tooltips
import ./helpers { Helpers }
import ./nursery { Nursery }
import ./planner { Planner }
import ./play
import ./record { RecordDialog }
import ./scenes { Scenes }
import ./standing { Standing }

view Page() {
  <div class="page light">
    <header class="masthead">
      <h1>"The Robot's Slightly Worse Child"</h1>
      <Standing/>
    </header>
    <main class="play">
      <Scenes/>
      if play.is_planning { <Planner/> } else { <Helpers/> }
      <Nursery/>
    </main>
    <RecordDialog/>
    <tooltips.Tooltips/>
  </div>
}
