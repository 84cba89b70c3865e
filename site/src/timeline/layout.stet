// The rows of each lane. They go by the saved plan, so that the lanes hold still during a drag.
import ../planner
import ../rules/building { Bay }
import ../rules/rows { Rows }
import ../rules/tags { Tag, tags_in }

live lanes: List<Rows> = Bay.all.map(bay => Rows(bay, planner.saved_plan.jobs))

live lane_tags: List<List<Tag>> =
  Bay.all.map(bay => tags_in(bay, planner.saved_plan.closures, planner.calendar.weeks()))

live tag_row_counts = @lane_tags.map(lane => lane.map(tag => tag.row + 1).max() else 0)

pub fn rows_of(bay: Bay) -> Rows { @lanes[Int(bay)] }

pub fn tag_of(closure: Int, bay: Bay) -> Tag? {
  @lane_tags[Int(bay)].first_where(tag => tag.closure == closure)
}

pub fn tag_rows(bay: Bay) -> Int { @tag_row_counts[Int(bay)] }

// The rows of a lane's levels and of its tags. The lane has half a row more, between the two.
pub fn all_rows(bay: Bay) -> Int { rows_of(bay).count() + tag_rows(bay) }
