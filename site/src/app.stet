import widgets/tooltips
import ./nursery { Nursery }
import ./planner { Planner }
import ./play
import ./scenes { Scenes }

view Page() {
  <div class="page light">
    <h1>"The Robot's Slightly Worse Child"</h1>
    <main class="play">
      <Scenes/>
      if play.is_planning { <Planner/> }
      <Nursery/>
    </main>
    <tooltips.Tooltips/>
  </div>
}
