// Stretches of whole weeks. Weeks are counted from 0, which is the first week of the plan.

// The weeks from `from` up to, but not including, `to`.
pub data Span { from: Int, to: Int } where from < to

pub fn Span.weeks(self) -> Int { @to - @from }

pub fn Span.has(self, week: Int) -> Bool { @from <= week < @to }

pub fn Span.contains(self, other: Span) -> Bool { @from <= other.from and other.to <= @to }

pub fn Span.overlaps(self, other: Span) -> Bool {
  claim result == any week in @from..@to { other.has(week) }

  @from < other.to and other.from < @to
}

// The weeks that both spans have, if there are any.
pub fn Span.within(self, other: Span) -> Span? {
  claim every week: Int {
    (result is some(part) and part.has(week)) == (@has(week) and other.has(week))
  }

  if not @overlaps(other) { return none }
  Span { from: max(@from, other.from), to: min(@to, other.to) }
}

pub fn covers(spans: [Span], week: Int) -> Bool { spans.any(span => span.has(week)) }

// Most other claims are stated through `has` and `covers`, and would share a slip in either.
pub proof fn weeks_are_counted_plainly(span: Span, spans: [Span], week: Int) {
  claim span.has(week) == (span.from <= week and week <= span.to - 1)
  claim covers(spans, week) == any one in spans { one.from <= week and week <= one.to - 1 }
}

// Whether every week of the span is marked, and the span couldn't be made any longer.
pub spec fn is_run(marks: [Bool], span: Span) -> Bool {
  0 <= span.from
    and span.to <= marks.size
    and (every week in span.from..span.to { marks[week] })
    and (span.from == 0 or not marks[span.from - 1])
    and (span.to == marks.size or not marks[span.to])
}

// The unbroken stretches of marked weeks, in order.
pub fn runs(marks: [Bool]) -> List<Span> {
  claim every span in result { is_run(marks, span) }
  claim every week in 0..marks.size { marks[week] == covers(result, week) }
  claim every i in 1..result.size { result[i - 1].to < result[i].from }
  claim result.all_distinct(span => span)

  var found = List<Span>(), from = 0
  for week, is_marked in marks {
    if is_marked { continue }
    if from < week { found.push(Span { from, to: week }) }
    from = week + 1
  }

  if from < marks.size { found.push(Span { from, to: marks.size }) }
  found
}

expect runs([]) == []
expect runs([true, true, false, false, true]) == [Span { from: 0, to: 2 }, Span { from: 4, to: 5 }]
expect not Span { from: 0, to: 2 }.overlaps(Span { from: 2, to: 3 })
