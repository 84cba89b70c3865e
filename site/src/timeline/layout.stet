// Where things are on the timeline, and what's under the pointer. The views hand these weeks and
// rows to timeline.css, which only scales them.
//
// From the ground up, a lane has the rows of its levels, a little room to spare, and the rows of
// its closures' tags. The rows go by the saved plan, so that the lanes hold still during a drag.
import page
import ../planner
import ../rules/blocks { Block }
import ../rules/building { Bay }
import ../rules/rows { Rows }
import ../rules/tags { Tag, tags_in }
import ../rules/work { Job }

const spare_rows = 0.5

live lanes: List<Rows> = Bay.all.map(bay => Rows(bay, planner.saved_plan.jobs))

live lane_tags: List<List<Tag>> =
  Bay.all.map(bay => tags_in(bay, planner.saved_plan.closures, planner.calendar.weeks()))

live tag_row_counts = @lane_tags.map(lane => lane.map(tag => tag.row + 1).max() else 0)

pub fn tag_of(closure: Int, bay: Bay) -> Tag? {
  @lane_tags[Int(bay)].first_where(tag => tag.closure == closure)
}

pub fn tag_rows(bay: Bay) -> Int { @tag_row_counts[Int(bay)] }

// How many rows tall a lane is.
pub fn height_of(bay: Bay) -> F64 { F64(@lanes[Int(bay)].count() + tag_rows(bay)) + spare_rows }

// The part of a lane's height that something takes. A level has extra rows if its jobs overlap, and
// `raised` counts those beneath the band, and `taller` those in it.
pub data Band { lowest: Int, highest: Int, raised: Int, taller: Int }

fn band_of_levels(bay: Bay, lowest: Int, highest: Int) -> Band {
  rows = @lanes[Int(bay)]
  Band {
    lowest,
    highest,
    raised: rows.extra_in(1, lowest - 1),
    taller: rows.extra_in(lowest, highest),
  }
}

pub fn band_of_level(bay: Bay, level: Int) -> Band { band_of_levels(bay, level, level) }

pub fn band_of_block(block: Block) -> Band {
  band_of_levels(block.bay, block.lowest, block.highest)
}

// A job takes just one of its level's rows.
pub fn band_of_job(job: Job) -> Band {
  raised = @lanes[Int(job.bay)].extra_under(job)
  Band { lowest: job.level, highest: job.level, raised, taller: 0 }
}

// How far across the lanes a week begins.
pub fn across(week: Int) -> Text { percent(F64(week), F64(planner.calendar.weeks())) }

// How far down the lanes the middle of a job's bar is.
pub fn down(job: Job) -> Text {
  (heights, band) = (Bay.all.map(height_of), band_of_job(job))
  ground = heights[..Int(job.bay) + 1].sum()
  top = ground - F64(band.highest + band.raised)
  percent(top + 0.5, heights.sum())
}

fn percent(part: F64, whole: F64) -> Text { "{(100.0 * part / whole).to_fixed(3)}%" }

// The pointer's place on the timeline, in weeks. It's measured afresh, since the chart can scroll.
pub fn week_at(event: PointerEvent) -> F64 {
  ruler = page.rect("#ruler") else panic("the timeline has no ruler")
  (event.client_x - ruler.x) / max(ruler.width, 1.0) * F64(planner.calendar.weeks())
}

// The level that's nearest to the pointer, for an event on a bay's track.
pub fn level_at(bay: Bay, event: PointerEvent) -> Int {
  rows = @lanes[Int(bay)]
  rows_up = (1.0 - event.y / event.height) * height_of(bay)
  rows.level_of(rows_up.ceil().to_int_clamped(1, rows.count()))
}
