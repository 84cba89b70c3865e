// What a proposal may change.
import ./advice { is_trouble_free }
import ./calendar { Calendar }
import ./plan { Plan }
import ./work { Job, Week }

pub fn differ_only_in_starts(before: Plan, after: Plan) -> Bool {
  after.settings == before.settings
    and after.closures == before.closures
    and after.links == before.links
    and after.jobs.size == before.jobs.size
    and every i, job in before.jobs { after.jobs[i] == Job { ..job, start: after.jobs[i].start } }
}

// Each job that has moved was free to, doesn't start before that week, and has no flag.
pub fn is_fair(before: Plan, after: Plan, calendar: Calendar, from: Week) -> Bool {
  differ_only_in_starts(before, after) and every i, job in after.jobs {
    job.start == before.jobs[i].start
      or (not before.jobs[i].is_pinned
        and from <= min(before.jobs[i].start, job.start)
        and is_trouble_free(after, calendar, job))
  }
}
