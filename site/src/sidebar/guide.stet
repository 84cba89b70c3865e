// How to use the page, which shows while nothing is selected.
import widgets/shortcuts
import ../commands

pub view Guide() {
  <section class="panel guide" aria-label="Guide">
    <h2>"How it works"</h2>
    <ul>
      <li>
        <b>"Drag a job"</b>
        " along the years, or drag the end of its work to stretch it. The scaffold follows."
      </li>
      <li>
        <b>"Click a gap"</b>" between two jobs to see why its scaffold stays up or comes down."
      </li>
      <li><b>"Double-click"</b>" a bay, at any height, to add a job there."</li>
      <li>
        <b>"Click a job"</b>
        " to pin it, or to have it wait for others. Then "
        <b>"propose a plan"</b>
        " around them."
      </li>
    </ul>
    <details>
      <summary>"Keys"</summary>
      <p class="remark">
        "On a job, ← and → move it by a week, or with Shift they stretch it. Delete removes it."
      </p>
      <shortcuts.Sheet commands={commands.commands}/>
    </details>
  </section>
}
