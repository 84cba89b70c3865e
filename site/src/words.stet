// How the page writes sums, dates and findings.
import locale
import ./rules/calendar { Calendar }
import ./rules/scaffold { Verdict }
import ./rules/schedule { Block }
import ./rules/spans { Span }

pub fn euros(amount: Int) -> Text { locale.money(amount, "EUR", decimals: 0) }

pub fn change(amount: Int) -> Text {
  if amount == 0 { return "no change" }
  "{euros(amount.abs())} {if amount < 0 { "less" } else { "more" }}"
}

pub fn weeks(count: Int) -> Text { count.with_noun("week", "weeks") }

pub fn monday(calendar: Calendar, week: Int) -> Text { locale.date(calendar.date(week)) }

pub fn sunday(calendar: Calendar, week: Int) -> Text { locale.date(calendar.date(week, day: 6)) }

pub fn dates(calendar: Calendar, span: Span) -> Text {
  "{monday(calendar, span.from)} to {sunday(calendar, span.to - 1)}"
}

pub fn place(block: Block) -> Text {
  if block.levels() == 1 { return "{block.bay.label}, level {block.lowest}" }
  "{block.bay.label}, levels {block.lowest}–{block.highest}"
}

pub table verdict(verdict: Verdict) -> Str {
  :leave_up   => "Stays up"
  :rebuild    => "Comes down"
  :must_clear => "Must be clear"
}
