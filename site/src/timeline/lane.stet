// One bay's lane: the scaffold that its jobs imply, and the jobs themselves.
import ../editing
import ../planner
import ../rules/blocks { Block }
import ../rules/building { Bay }
import ../rules/schedule { Decision }
import ../selection
import ../words
import ./bars { ClosureBar, JobBar }
import ./layout { Band }

pub view Lane(bay: Bay) {
  <div
    class="lane"
    data-bay={bay.name}
    style.--rows={layout.height_of(bay)}
    style.--tag-rows={layout.tag_rows(bay)}
    role="group"
    aria-label={bay.label}
  >
    <div class="lane-name">
      <b>{bay.label}</b>
      <ol class="heights" aria-hidden="true">
        for level in reverse 1..=bay.levels {
          <li style.--taller={layout.band_of_level(bay, level).taller}>
            "{level * building.meters_a_level} m"
          </li>
        }
      </ol>
    </div>
    <div class="track" on.dblclick={add_job_at(bay, event)}>
      for i, rental in planner.schedule.rentals.filter(it => it.block.bay == bay) key i {
        <Scaffold block={rental.block}/>
      }
      for i, gap in planner.schedule.decisions.filter(it => it.block.bay == bay) key i {
        <IdleGap gap={gap}/>
      }
      if selection.saved_job?.bay == bay { <Openings/> }
      for closure in planner.plan.closures if closure.bays.has(bay) {
        <ClosureBar closure={closure} bay={bay}/>
      }
      for job in planner.plan.jobs if job.bay == bay { <JobBar job={job}/> }
    </div>
  </div>
}

fn add_job_at(bay: Bay, event: PointerEvent) {
  week = layout.week_at(event).floor().to_int_clamped(0, planner.calendar.weeks())
  editing.add_job(bay: bay, level: layout.level_at(bay, event), week: week)
}

view Scaffold(block: Block) {
  (span, band) = (block.span, layout.band_of_block(block))

  <ScaffoldPart kind="erection" band={band} from={span.from - 1} to={span.from}/>
  <ScaffoldPart kind="standing" band={band} from={span.from} to={span.to}/>
  <ScaffoldPart kind="removal" band={band} from={span.to} to={span.to + 1}/>
}

view ScaffoldPart(kind: Literal, band: Band, from: Int, to: Int) {
  <div
    class="timed leveled {kind}"
    style.--from={from}
    style.--to={to}
    style.--lowest={band.lowest}
    style.--highest={band.highest}
    style.--raised={band.raised}
    style.--taller={band.taller}
  ></div>
}

view IdleGap(gap: Decision) {
  (block, band) = (gap.block, layout.band_of_block(gap.block))
  (verdict, dates) = (words.verdict(gap.verdict), words.dates(planner.calendar, block.span))

  <button
    class="plain gap timed leveled"
    class.selected={selection.choice == selection.choice_of_gap(block)}
    class.over-closures={gap.verdict != :must_clear and is_covered_by_closures(block)}
    data-verdict={gap.verdict.name}
    aria-label="{words.place(block)}, idle {dates}: {verdict.lower_ascii()}"
    style.--from={block.span.from}
    style.--to={block.span.to}
    style.--lowest={band.lowest}
    style.--highest={band.highest}
    style.--raised={band.raised}
    style.--taller={band.taller}
    on.click={selection.choose(selection.choice_of_gap(block))}
  >
    // The closure that's drawn in a gap already says why its scaffold comes down.
    if gap.verdict != :must_clear {
      <span>"{verdict}, saves {words.euros(gap.difference())}"</span>
    }
  </button>
}

// Closures' bars take the pointer on every level, and would leave none of such a gap to click.
fn is_covered_by_closures(block: Block) -> Bool {
  every week in block.span.from..block.span.to {
    planner.plan.closures.any(closure => closure.bays.has(block.bay) and closure.span().has(week))
  }
}

// Marks each week in which the selected job could safely start, more strongly where that's cheaper.
view Openings() {
  live costs = selection.openings.map(opening => opening.extra_cost)
  live least = @costs.min() else 0
  live most = @costs.max() else 0

  for opening in selection.openings key opening.start {
    <div
      class="timed opening"
      style.--from={opening.start}
      style.--to={opening.start + 1}
      style.opacity={1.0 - 0.78 * F64(opening.extra_cost - @least) / F64(max(@most - @least, 1))}
    ></div>
  }
}
