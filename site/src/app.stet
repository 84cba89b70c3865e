// A planner for the masons of a cathedral, which works out the scaffolding that their jobs imply.
import widgets/toasts
import widgets/tooltips
import ./commands
import ./damaged { DamageWarnings }
import ./ledger/ledger { Ledger }
import ./masthead { Masthead }
import ./planner
import ./double_clicks
import ./proposing { ProposalDialog }
import ./replacing { ReplaceDialog }
import ./scene/scene { Scene }
import ./sidebar/sidebar { Sidebar }
import ./timeline/timeline { Timeline }

// A plan is replaced only if it has none of the foreman's work, or the answer about it was yes.
claim before planner.replace(seen, _) {
  replacing.has_own_work(seen) returned false or replacing.ask(seen, _) returned true
}

view Page() {
  <div class="app" on.mount={double_clicks.guard()} on.keydown={commands.press(event)}>
    <Masthead/>
    <main>
      <DamageWarnings/>
      <Scene/>
      <Timeline/>
    </main>
    <Sidebar/>
    <Ledger/>
    <ReplaceDialog/>
    <ProposalDialog/>
    <toasts.ToastList/>
    <tooltips.Tooltips/>
  </div>
}
