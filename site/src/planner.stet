// The plan that's on the screen, and all that follows from it.
import storage
import ./example
import ./rules/costs
import ./rules/problems { Problem }
import ./rules/schedule
import ./rules/spans { Span }

live saved = storage.slot("plan", example.plan())

pub live plan = @saved.value
pub live settings = @plan.settings
pub live calendar = @settings.calendar()
pub live schedule = schedule.derive(@plan, @calendar)

pub live problems: Map<Int, List<Problem>> =
  Map.of(@plan.jobs, job => (job.id, problems.problems_of(@plan, @calendar, job)))

pub fn costs_during(period: Span) -> costs.Costs {
  costs.during(period, @plan, @calendar, @schedule)
}
