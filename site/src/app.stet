// A planner for the masons of a cathedral, which works out the scaffolding that their jobs imply.
import ./timeline/timeline { Timeline }

view Page() {
  <div class="app">
    <header class="masthead">
      <h1>"Scaffolds " <i>"and"</i> " Mortar Seasons"</h1>
    </header>
    <main>
      <Timeline/>
    </main>
  </div>
}
