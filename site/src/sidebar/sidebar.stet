// The costs, and beneath them whatever needs attention.
import ./bill { Bill }
import ./findings { Findings }

pub view Sidebar() {
  <aside class="sidebar">
    <Bill/>
    <Findings/>
  </aside>
}
