// How the page writes sums, dates and findings.
import locale
import ./rules/blocks { Block }
import ./rules/building { Level, all_levels }
import ./rules/calendar { Calendar }
import ./rules/plan { BadLink }
import ./rules/scaffold { Verdict }
import ./rules/spans { Span }
import ./rules/work { Job }

pub fn euros(amount: Int) -> Text { locale.money(amount, "EUR", decimals: 0) }

pub fn change(amount: Int) -> Text {
  if amount == 0 { return "no change" }
  "{euros(amount.abs())} {if amount < 0 { "less" } else { "more" }}"
}

pub fn weeks(count: Int) -> Text { count.with_noun("week", "weeks") }

pub fn monday(calendar: Calendar, week: Int) -> Text { locale.date(calendar.date(week)) }

pub fn sunday(calendar: Calendar, week: Int) -> Text { locale.date(calendar.date(week, day: 6)) }

pub fn dates(calendar: Calendar, span: Span) -> Text {
  "{monday(calendar, span.from)} to {sunday(calendar, span.to - 1)}"
}

pub fn place(block: Block) -> Text { "{block.bay.label}, {levels_of(block)}" }

pub fn levels_of(block: Block) -> Text {
  if block.levels() == 1 { return "level {block.lowest}" }
  "levels {block.lowest}–{block.highest}"
}

pub fn levels(ticked: [Level]) -> Text {
  names = all_levels.filter(level => ticked.has(level)).map(level => "{level}")
  last = names.size - 1
  if last == 0 { return "level {names[0]}" }
  "levels {names[..last].join(", ")} and {names[last]}"
}

pub table verdict(verdict: Verdict) -> Str {
  :leave_up   => "Stays up"
  :rebuild    => "Comes down"
  :must_clear => "Must be clear"
}

pub fn bad_link(bad: BadLink, jobs: [Job]) -> Text {
  match bad {
    :no_such_job(link) =>
      "a link in which {job_name(link.job, jobs)} waits for {job_name(link.waits_for, jobs)}"
    :makes_loop([id]) => "a loop in which {job_name(id, jobs)} waits for itself"
    :makes_loop(ids) => {
      names = ids.map(id => job_name(id, jobs))
      "a loop in which {names[0]} waits for {(names[1..] + names[..1]).join(", which waits for ")}"
    }
  }
}

fn job_name(id: Int, jobs: [Job]) -> Text {
  job = jobs.first_where(it => it.id == id) else return "a job that isn't there (id {id})"
  "“{job.name}”"
}
