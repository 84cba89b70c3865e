// The costs, and beneath them what's selected, or else whatever needs attention.
import ../selection
import ./bill { Bill }
import ./editor { ClosureEditor, JobEditor }
import ./findings { Findings }

pub view Sidebar() {
  <aside class="sidebar">
    <Bill/>
    if selection.job is some(job) {
      <JobEditor key={job.id} job={job}/>
    } else if selection.closure is some(closure) {
      <ClosureEditor key={closure.id} closure={closure}/>
    } else {
      <Findings/>
    }
  </aside>
}
