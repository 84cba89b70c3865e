// The years run from left to right, with a lane for each bay and a row for each level.
import icons { Icon }
import locale
import ../planner
import ../rules/building { Bay }
import ../scene/playhead
import ../words
import ./lane { Lane }
import ./layout
import ./links { Links }

var zoom = 1

pub view Timeline() {
  <section class="timeline panel" aria-label="Timeline">
    <header>
      <Legend/>
      <div class="segmented" role="group" aria-label="Zoom">
        for factor in [1, 2, 4] {
          <button class="small" aria-pressed={@zoom == factor} on.click={@zoom = factor}>
            "{factor}×"
          </button>
        }
      </div>
    </header>
    <div class="scroller">
      <div class="chart" style.--zoom={@zoom} style.--plan-weeks={planner.calendar.weeks()}>
        <div class="backdrop">
          for winter in planner.calendar.winters() key winter.from {
            <div class="winter timed" style.--from={winter.from} style.--to={winter.to}></div>
          }
          for year in planner.calendar.years() key year.from {
            <div class="year-line timed" style.--from={year.from} style.--to={year.to}></div>
          }
        </div>
        <div class="backdrop over-lanes">
          <div
            class="playhead timed"
            style.--from={playhead.week}
            style.--to={playhead.week + 1}
          ></div>
        </div>
        <Ruler/>
        for bay in Bay.all { <Lane bay={bay}/> }
        <Links/>
      </div>
    </div>
  </section>
}

// A press on the ruler, or a drag along it, picks the week that the picture shows.
view Ruler() {
  var is_scrubbing = false

  fn scrub(event: PointerEvent) {
    if @is_scrubbing {
      playhead.show(layout.week_at(event).floor().to_int_clamped(0, playhead.last_week))
    }
  }

  <div class="lane ruler">
    <div class="lane-name"></div>
    <div
      class="track"
      id="ruler"
      on.pointerdown={
        @is_scrubbing = event.button == 0
        scrub(event)
      }
      on.pointermove={scrub(event)}
      on.pointerup={@is_scrubbing = false}
      on.pointercancel={@is_scrubbing = false}
    >
      for year in planner.calendar.years() key year.from {
        <div class="year timed" style.--from={year.from} style.--to={year.to}>
          <b>"{planner.calendar.date(year.from).year} "</b>
          {words.euros(planner.costs_during(year).total())}
        </div>
      }
      for month in planner.calendar.months() key month.from {
        name = locale.month_name(planner.calendar.date(month.from).month, short: true)
        <div class="month timed" style.--from={month.from} style.--to={month.to}>
          if @zoom > 1 { {name} } else { {initial(name)} }
        </div>
      }
    </div>
  </div>
}

fn initial(name: Str) -> Text {
  for letter in name.chars { return "{letter}" }
  ""
}

view Legend() {
  <ul class="legend" aria-label="Legend">
    <li><i class="mortar"></i>"Mortar work"</li>
    <li><i class="curing"></i>"Curing"</li>
    <li><i class="dry"></i>"Dry work"</li>
    <li><i class="standing"></i>"Scaffold"</li>
    <li><i class="erection"></i>"Erection"</li>
    <li><i class="removal"></i>"Removal"</li>
    <li><i class="idle"></i>"Left up idle"</li>
    <li><i class="closed"></i>"Keep clear"</li>
    <li><i class="frost"></i>"Winter"</li>
    <li><span class="pin"><Icon name={icons.pin}/></span>"Pinned"</li>
  </ul>
}
