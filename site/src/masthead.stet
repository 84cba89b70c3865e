// The title and the toolbar.
import icons { Icon }
import ./editing
import ./files { FileButtons }
import ./planner
import ./proposing
import ./settings { SettingsDialog }

pub view Masthead() {
  var shows_settings = false

  <header class="masthead">
    <h1>"Scaffolds " <i>"and"</i> " Mortar Seasons"</h1>
    <button
      class="ghost icon"
      aria-label="Undo"
      data-tip="Undo"
      disabled={not planner.can_undo}
      on.click={planner.undo()}
    >
      <Icon name={icons.undo_2}/>
    </button>
    <button
      class="ghost icon"
      aria-label="Redo"
      data-tip="Redo"
      disabled={not planner.can_redo}
      on.click={planner.redo()}
    >
      <Icon name={icons.redo_2}/>
    </button>
    <FileButtons/>
    <button class="ghost" on.click={@shows_settings = true}>
      <Icon name={icons.sliders_horizontal}/>
      "Prices and seasons"
    </button>
    <button on.click={proposing.open()}><Icon name={icons.wand_sparkles}/>"Propose a plan"</button>
    <button data-once="" on.click={editing.add_closure()}>
      <Icon name={icons.flag}/>"Keep a bay clear"
    </button>
    <button class="primary" data-once="" on.click={editing.add_job()}>
      <Icon name={icons.plus}/>"Add a job"
    </button>
  </header>
  if @shows_settings { <SettingsDialog on.close={@shows_settings = false}/> }
}
