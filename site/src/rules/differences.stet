// Compares two schedules, so that a proposal can say what it would change about the past.
import ./blocks { Block, stack }
import ./building { Bay }
import ./promises { holds, is_rented }
import ./schedule { Schedule }
import ./spans
import ./work { Week }

// Whether one schedule rents a level in a week before `end`, and the other doesn't.
spec fn is_only_in(
  one: Schedule,
  other: Schedule,
  end: Int,
  bay: Bay,
  level: Int,
  week: Int,
) -> Bool {
  0 <= week < end
    and is_rented(one.rentals, bay, level, week)
    and not is_rented(other.rentals, bay, level, week)
}

// The blocks have all such levels and weeks, and no others.
pub spec fn is_difference(blocks: [Block], one: Schedule, other: Schedule, end: Int) -> Bool {
  every bay: Bay {
    every level in 1..=bay.levels {
      every week: Int {
        (any block in blocks { holds(block, bay, level, week) })
          == is_only_in(one, other, end, bay, level, week)
      }
    }
  }
}

// What one schedule rents before the week `end`, and the other doesn't.
pub fn only_in(one: Schedule, other: Schedule, end: Week) -> List<Block> {
  claim is_difference(result, one, other, end)

  Bay.all.flat_map(bay => only_in_bay(one, other, end, bay))
}

fn only_in_bay(one: Schedule, other: Schedule, end: Week, bay: Bay) -> List<Block> {
  claim every block in result { block.bay == bay }
  claim every level in 1..=bay.levels {
    every week: Int {
      (any block in result { holds(block, bay, level, week) })
        == is_only_in(one, other, end, bay, level, week)
    }
  }

  levels = List.filled_by(bay.levels, i => {
    (own, others) = (one.rented_spans(bay, i + 1), other.rented_spans(bay, i + 1))
    spans.runs(
      List.filled_by(end, week => spans.covers(own, week) and not spans.covers(others, week))
    )
  })

  prove every i, runs in levels {
    every week: Int {
      spans.covers(runs, week) == is_only_in(one, other, end, bay, i + 1, week)
    }
  }

  stack(bay, levels, span => span).map(((block, _)) => block)
}
