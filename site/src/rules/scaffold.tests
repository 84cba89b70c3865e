import ./building { Bay }
import ./calendar { Calendar, Season }
import ./samples { Sketch }
import ./schedule
import ./work { Closure, Job, Rates, Week, Weeks }

// Weeks 43 to 64 are the winter between the two years.
fn site_of(jobs: List<Job>, closures: List<Closure> = [], rates: Rates = Rates {}) -> Site {
  Site { calendar: Calendar(2027, 2, Season { first: 4, last: 10 }), rates, jobs, closures }
}

fn dry_job(level: Level, start: Week, weeks: Weeks) -> Job {
  Job { id: 1, name: "", trade: :cleaning, bay: :tower, level, start, weeks }
}

fn feast(start: Week, weeks: Weeks, levels: List<Level> = building.all_levels) -> Closure {
  Closure { id: 2, name: "", bays: [:tower], start, weeks, levels }
}

fn rented_spans(site: Site, levels: Level) -> List<List<(Int, Int)>> {
  derive(site, levels).map(tier => tier.rented.map(span => (span.from, span.to)))
}

expect rented_spans(site_of([]), 2) == [[], []]

test "a job needs every level up to its own, until its mortar has cured" {
  job = Job { ..dry_job(2, 20, 6), trade: :repointing, cure_weeks: 3 }
  expect rented_spans(site_of([job]), 3) == [[(20, 29)], [(20, 29)], []]
}

test "a gap is bridged only if that's strictly cheaper" {
  rates = Rates { weekly_rent: 100, erection: 700, removal: 300 }
  nine_idle = site_of([dry_job(1, 14, 2), dry_job(1, 25, 2)], rates: rates)
  ten_idle = site_of([dry_job(1, 14, 2), dry_job(1, 26, 2)], rates: rates)
  expect rented_spans(nine_idle, 1) == [[(14, 27)]]
  expect rented_spans(ten_idle, 1) == [[(14, 16), (26, 28)]]
}

test "the winter surcharge can tip the balance" {
  jobs = [dry_job(1, 30, 6), dry_job(1, 68, 4)]
  span = Span { from: 36, to: 68 }
  expect derive(site_of(jobs), 1)[0].gaps
    == [Gap { span, leaving: 32 * 160 + 22 * 70, rebuilding: 6400, verdict: :rebuild }]
  expect rented_spans(site_of(jobs, rates: Rates { winter_surcharge: 0 }), 1) == [[(30, 72)]]
}

test "the lower levels can stay while the upper ones come down" {
  jobs = [dry_job(3, 14, 4), dry_job(2, 40, 4), dry_job(3, 66, 4)]
  expect rented_spans(site_of(jobs), 3) == [[(14, 70)], [(14, 70)], [(14, 18), (66, 70)]]
}

test "one closed week brings a scaffold down, however cheap it is to leave" {
  jobs = [dry_job(1, 14, 2), dry_job(1, 20, 2)]
  week = each(16..20)
  site = site_of(jobs, closures: [feast(week, 1)])
  expect rented_spans(site, 1) == [[(14, 16), (20, 22)]]
  expect derive(site, 1)[0].gaps[0].verdict == :must_clear
}

test "a ticked level takes down those above it, and leaves those beneath" {
  site = site_of([dry_job(3, 14, 2), dry_job(3, 20, 2)], closures: [feast(17, 2, levels: [2])])
  expect rented_spans(site, 3) == [[(14, 22)], [(14, 16), (20, 22)], [(14, 16), (20, 22)]]
}

test "an unticked level stays on one that a job keeps up for the whole closure" {
  (weeks, highest, stays) = each((3, 2, true), (2, 2, false), (3, 3, false))
  jobs = [dry_job(3, 14, 2), dry_job(2, 16, weeks), dry_job(3, 20, 2)]
  expect rented_spans(site_of(jobs, closures: [feast(17, 2, levels: [2, highest])]), 3)[2]
    == if stays { [(14, 22)] } else { [(14, 16), (20, 22)] }
}

test "a job inside another, or right after it, leaves no gap" {
  jobs = [dry_job(1, 30, 2), dry_job(1, 10, 20), dry_job(1, 12, 2)]
  expect derive(site_of(jobs), 1) == [Tier { rented: [Span { from: 10, to: 32 }], gaps: [] }]
}

// The least that any scaffold could cost, found by trying every height in every week. It knows
// nothing of gaps or tiers.
fn least_possible_cost(site: Site) -> Int {
  impossible = 1_000_000_000_000

  var costs = List.filled_by(7, height => if height == 0 { 0 } else { impossible })
  for week in 0..site.weeks() {
    on_site = site.jobs.filter(job => {
      curing = if job.trade.uses_mortar { Int(job.cure_weeks) } else { 0 }
      job.start <= week < job.start + job.weeks + curing
    })

    needed = on_site.map(job => Int(job.level)).max() else 0
    ticked =
      site.closures.filter(it => it.start <= week < it.start + it.weeks).flat_map(it => it.levels)
    rent = site.rates.weekly_rent + Int(site.calendar.frost[week]) * site.rates.winter_surcharge
    var next = List.filled(7, impossible)
    for height in needed..=6 {
      if height > needed and ticked.has(height) { break }
      for before, cost in costs {
        erecting = max(0, height - before) * site.rates.erection
        removing = max(0, before - height) * site.rates.removal
        next[height] = min(next[height], cost + erecting + removing + height * rent)
      }
    }

    costs = next
  }

  costs[0]
}

type Start = Int where 1 <= it <= 90
type Length = Int where 1 <= it <= 10

test "no other scaffold would cost less" (
  jobs: List<(Level, Start, Length)>,
  closed: List<(Start, Level?)>,
  rent: u8,
  surcharge: u8,
  erection: u8,
) {
  site = site_of(
    jobs.map(((level, start, weeks)) => dry_job(level, start, weeks)),
    closures: closed.map(((week, only)) => {
      feast(week, 2, levels: if only is some(level) { [level] } else { building.all_levels })
    }),
    rates: Rates {
      weekly_rent: Int(rent),
      winter_surcharge: Int(surcharge),
      erection: Int(erection) * 20,
      removal: 50,
    },
  )

  cost = derive(site, 6).sum(tier => tier.rented.sum(span => site.rental_cost(span)))
  expect cost == least_possible_cost(site)
}

test "no other scaffold would cost less than a plan's rentals, with mortar and any prices" (
  sketch: Sketch,
) {
  plan = sketch.plan()
  calendar = plan.settings.calendar()
  rentals = schedule.derive(plan, calendar).rentals
  for bay in Bay.all {
    cost = rentals.filter(rental => rental.block.bay == bay).sum(rental => rental.cost)
    expect cost == least_possible_cost(plan.site(bay, calendar))
  }
}
