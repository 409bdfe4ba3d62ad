import widgets/tabs
import widgets/tooltips
import ./album { Album }
import ./helpers { Helpers }
import ./nursery { Nursery }
import ./planner { Planner }
import ./play
import ./record { RecordDialog }
import ./scenes { Scenes }
import ./standing { Standing }

table Screen | label: Str {
  workshop   | "Workshop"
  album      | "Album"
}

var screen = Screen.workshop

view Page() {
  <div class="page light">
    <header class="masthead">
      <h1>"The Robot's Slightly Worse Child"</h1>
      <Standing/>
      <tabs.Tabs
        id="screens"
        aria-label="Screens"
        items={Screen.all}
        selected={@screen}
        on.select={@screen = value}
      >
        view label(tab) { {tab.label} }
      </tabs.Tabs>
    </header>
    <main>
      <tabs.Panel id="screens">
        match @screen {
          :workshop => <Workshop/>
          :album => <Album/>
        }
      </tabs.Panel>
    </main>
    <RecordDialog/>
    <tooltips.Tooltips/>
  </div>
}

view Workshop() {
  <div class="play">
    <Scenes/>
    if play.is_planning { <Planner/> } else { <Helpers/> }
    <Nursery/>
  </div>
}
