// A planner for the masons of a cathedral, which works out the scaffolding that their jobs imply.
import widgets/toasts
import widgets/tooltips
import ./commands
import ./ledger/ledger { Ledger }
import ./masthead { Masthead }
import ./scene/scene { Scene }
import ./sidebar/sidebar { Sidebar }
import ./timeline/timeline { Timeline }

view Page() {
  <div class="app" on.keydown={commands.press(event)}>
    <Masthead/>
    <main>
      <Scene/>
      <Timeline/>
      <Ledger/>
    </main>
    <Sidebar/>
    <toasts.ToastList/>
    <tooltips.Tooltips/>
  </div>
}
