// The dialog for prices, the frost-free months and the length of the plan.
import editing { Draft }
import locale
import widgets/dialog
import ./planner
import ./rules/plan { Settings }
import ./scene/playhead

pub view SettingsDialog(on.close) {
  // allow(unchecked-edit): the draft takes in another tab's changes as soon as they're saved.
  var draft = Draft.of(planner.settings)

  // The names of the jobs and closures that the last Save had no room for.
  var cut_off: List<Text> = []

  fn save(settings: Settings) {
    @cut_off = []
    (shown, first_year) = (copy playhead.monday, planner.settings.first_year)
    is_saved = planner.set_settings(settings) catch cut {
      @cut_off = cut.jobs.map(job => job.name) + cut.closures.map(closure => closure.name)
      return
    }

    if planner.settings.first_year != first_year { playhead.keep(shown) }
    if is_saved { on.close() }
  }

  <dialog.AlertDialog class="settings" aria-label="Prices and seasons" on.close={on.close()}>
    <form edits={edit @draft} key="settings" on.submit={save(form)}>
      <h2>"Prices and seasons"</h2>
      <fieldset>
        <legend>"Scaffolding, in euros for one level of one bay"</legend>
        <label>"Erection" <input inputmode="numeric" value={edit @draft.rates.erection}/></label>
        <label>"Removal" <input inputmode="numeric" value={edit @draft.rates.removal}/></label>
        <label>
          "Rent a week" <input inputmode="numeric" value={edit @draft.rates.weekly_rent}/>
        </label>
        <label>
          "Extra a week in winter"
          <input inputmode="numeric" value={edit @draft.rates.winter_surcharge}/>
        </label>
      </fieldset>
      <fieldset>
        <legend>"Masons"</legend>
        <label>"Teams" <input inputmode="numeric" value={edit @draft.teams}/></label>
        <label>
          "Euros a week for a team" <input inputmode="numeric" value={edit @draft.rates.team_week}/>
        </label>
      </fieldset>
      <fieldset>
        <legend>"Calendar"</legend>
        <label>
          "First frost-free month" <select value={edit @draft.season.first}><Months/></select>
        </label>
        <label>
          "Last frost-free month" <select value={edit @draft.season.last}><Months/></select>
        </label>
        <label>"First year" <input inputmode="numeric" value={edit @draft.first_year}/></label>
        <label>"Years" <input inputmode="numeric" value={edit @draft.years}/></label>
      </fieldset>
      if not @cut_off.is_empty() {
        <div class="alert danger cut-off" role="alert">
          <p>
            "Nothing was saved, since these would fall outside the plan. A job needs room for its "
            "curing, and a week on each side for its scaffold."
          </p>
          <ul>
            for i, name in @cut_off key i { <li>{name}</li> }
          </ul>
        </div>
      }
      <footer>
        <button type="button" on.click={on.close()}>"Cancel"</button>
        <button class="primary">"Save"</button>
      </footer>
    </form>
  </dialog.AlertDialog>
}

view Months() {
  for month in 1..=12 {
    <option value="{month}">{locale.month_name(month)}</option>
  }
}
