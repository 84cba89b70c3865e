// What a level of scaffold is doing in a week, counting its erection and its removal.
import ./building { Bay }
import ./promises { is_rented }
import ./schedule { Schedule }
import ./spans

pub type Stage = absent | going_up | standing | coming_down

// If a level comes down and goes back up within one week, it counts as going up.
pub fn stage_of(shown: Schedule, bay: Bay, level: Int, week: Int) -> Stage {
  spec before = is_rented(shown.rentals, bay, level, week - 1)
  spec now = is_rented(shown.rentals, bay, level, week)
  spec after = is_rented(shown.rentals, bay, level, week + 1)
  claim match result {
    :standing => now
    :going_up => not now and after
    :coming_down => before and not now and not after
    :absent => not before and not now and not after
  }

  rented = shown.rented_spans(bay, level)
  if spans.covers(rented, week) { return :standing }
  if spans.covers(rented, week + 1) { return :going_up }
  if spans.covers(rented, week - 1) { return :coming_down }
  :absent
}
