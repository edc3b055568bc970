// A search that can't reach the focal length may give up the focus in trying. These say when that's
// happened, and where to search again from.
import ./attempt { Attempt, Effort }
import ./descent { Scope }
import ./design { Design }
import ./focus { best_focus, is_in_focus }

// Only the focal length itself, or one more requirement, is worth being out of focus for.
pub fn is_defocused_for_nothing(found: Design, entered: Design) -> Bool {
  not found.has_focal_length()
    and not is_in_focus(found.picture)
    and found.under(entered.missed()).met().is_empty()
}

// Returns the lens held in focus, if its last thickness alone can bring it there.
pub fn refocused(start: Attempt, effort: Effort) -> Attempt? {
  marks = start.design.prescription.marks
  last = marks.size - 1
  if not marks[last].thickness { return none }

  var attempt = start.with_marks(Scope.last_thickness.marks(start.design))

  // A distortion may be met at the focus but not on the way there. If the focus is past a limit, a
  // descent gets as near as it can.
  var lens = copy start.design.lens
  lens.surfaces[last].thickness =
    (lens.surfaces[last].thickness + best_focus(start.design.picture).shift).round_to(6) + 0.0
  _ = attempt.design.offer(lens)
  attempt = attempt.descended(effort).with_marks(marks)
  attempt.design.hold_focus()
  if attempt.design.is_held_in_focus() { attempt } else { none }
}
