// A planner for the masons of a cathedral, which works out the scaffolding that their jobs imply.
import widgets/toasts
import widgets/tooltips
import ./commands
import ./ledger/ledger { Ledger }
import ./masthead { Masthead }
import ./planner
import ./replacing { ReplaceDialog }
import ./scene/scene { Scene }
import ./sidebar/sidebar { Sidebar }
import ./timeline/timeline { Timeline }

// A plan is replaced only if it has none of the foreman's work, or the answer about it was yes.
claim before planner.replace(seen, _) {
  replacing.has_own_work(seen) returned false or replacing.ask(seen, _) returned true
}

view Page() {
  <div class="app" on.keydown={commands.press(event)}>
    <Masthead/>
    <main>
      if planner.is_unreadable {
        <p class="alert warning" role="alert">
          "The plan that was saved in this browser couldn't be read, so this is the example."
        </p>
      }
      <Scene/>
      <Timeline/>
    </main>
    <Sidebar/>
    <Ledger/>
    <ReplaceDialog/>
    <toasts.ToastList/>
    <tooltips.Tooltips/>
  </div>
}
