// The rows of each lane. They go by the saved plan, so that the lanes hold still during a drag.
import ../planner
import ../rules/building { Bay }
import ../rules/rows { Rows }

pub live lanes: List<Rows> = Bay.all.map(bay => Rows(bay, planner.saved_plan.jobs))

pub fn rows_of(bay: Bay) -> Rows { @lanes[Int(bay)] }
