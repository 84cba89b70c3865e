// The costs, and beneath them what's selected, or else whatever needs attention.
import ../selection
import ./bill { Bill }
import ./closure_card { ClosureCard }
import ./findings { Findings }
import ./gap_card { GapCard }
import ./guide { Guide }
import ./job_card { JobCard }

pub view Sidebar() {
  <aside class="sidebar">
    <Bill/>
    if selection.job is some(job) {
      <JobCard key={job.id} job={job}/>
    } else if selection.closure is some(closure) {
      <ClosureCard key={closure.id} closure={closure}/>
    } else if selection.gap is some(gap) {
      <GapCard gap={gap}/>
    } else {
      <Findings/>
      <Guide/>
    }
  </aside>
}
