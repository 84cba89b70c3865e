// A closure that shares a week with another in its bay could be hidden by it. So it has its name on
// a tag above the lane's levels, by which it can always be held.
import ./building { Bay }
import ./rows { places_of }
import ./spans { Span }
import ./work { Closure }

// A tag may be this many weeks wide, even if its closure is shorter.
pub const tag_weeks = 15

// `room` is the weeks that the tag may cover. Row 0 is at the top of the lane.
pub data Tag { closure: Int, room: Span, row: Int }

pub fn tags_in(bay: Bay, closures: [Closure], plan_weeks: Int) -> List<Tag> {
  claim every one in closures {
    every other in closures {
      every week in one.span().from..one.span().to {
        if one.id != other.id
            and one.bays.has(bay)
            and other.bays.has(bay)
            and other.span().has(week) {
          any tag in result { tag.closure == one.id }
        }
      }
    }
  }

  // No tag hides another.
  claim every later, tag in result {
    every other in result[..later] { tag.row != other.row or not tag.room.overlaps(other.room) }
  }

  tagged =
    closures.filter(closure => closure.bays.has(bay) and meets_another(closure, bay, closures))
  rooms = tagged.map(closure => room_of(closure, plan_weeks))
  places = places_of(rooms, (room, other) => room.overlaps(other))
  List.filled_by(tagged.size, i => Tag { closure: tagged[i].id, room: rooms[i], row: places[i] })
}

pub fn meets_another(closure: Closure, bay: Bay, closures: [Closure]) -> Bool {
  closures.any(other => {
    other.id != closure.id and other.bays.has(bay) and other.span().overlaps(closure.span())
  })
}

// A tag reaches on from its closure's start, or else back from its end if the plan ends too soon.
pub fn reaches_back(closure: Closure, plan_weeks: Int) -> Bool {
  closure.start + tag_weeks > plan_weeks
}

fn room_of(closure: Closure, plan_weeks: Int) -> Span {
  (span, weeks) = (closure.span(), max(closure.weeks, tag_weeks))
  from = if reaches_back(closure, plan_weeks) { span.to - weeks } else { span.from }
  Span { from, to: from + weeks }
}
