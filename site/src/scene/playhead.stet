// The week that the picture of the cathedral shows.
import time { Date }
import ../planner

// This is a date, since a change of the first year gives every week a new number.
var chosen: Date? = none
pub var is_playing = false

pub live last_week = planner.calendar.weeks() - 1

// The plan can be shortened after a week is chosen.
pub live week =
  (@chosen.map(day => planner.calendar.week_of(day)) else busiest_week()).clamp(0, @last_week)

pub live monday = planner.calendar.date(@week)
pub live is_winter = planner.calendar.frost[@week]

// The picture opens on the week with the most scaffolding.
fn busiest_week() -> Int {
  blocks = planner.schedule.rentals.map(rental => rental.block)
  levels_in = List.filled_by(planner.calendar.weeks(), week => {
    blocks.filter(block => block.span.has(week)).sum(block => block.levels())
  })

  levels_in.find(levels_in.max() else 0) else 0
}

pub fn show(week: Int) {
  @chosen = planner.calendar.date(week)
  @is_playing = false
}

// Keeps the date that was shown before the years changed, even if it wasn't chosen.
pub fn keep(shown: Date) {
  if @monday != shown { @chosen = shown }
}

pub fn play_or_pause() {
  @is_playing = not @is_playing
  if @is_playing and (@chosen is none or @week == @last_week) { @chosen = planner.calendar.date(0) }
}

task play {
  run while @is_playing

  while @week < @last_week {
    await sleep(160ms)
    @chosen = planner.calendar.date(@week + 1)
  }

  @is_playing = false
}
