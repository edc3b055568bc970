// Brings a lens inside the requirements that it misses. That may cost blur, and may fail, so it's
// only for a copy of a design that can be thrown away.
part of descent

// Each can reach a lens that the others miss. A gentle pursuit lets the blur choose the way, and a
// firm one gets there in fewer steps. A stretch makes it move the gaps sooner than the curves. If
// the focal length is let go, a descent has to bring it back.
pub table Manner | urgency: F64 | holds_focal_length: Bool | stretch: F64 {
  gentle         | 0.03         | true                     | 1.0
  firm           | 100.0        | true                     | 1.0
  by_gaps        | 100.0        | true                     | 30.0
  loose          | 1.0          | false                    | 1.0
}

// Pursues what's missed, and sharpens the lens if that works. Returns how many steps it took.
pub fn pursue_and_descend(edit design: Design, manner: Manner, max_steps: Int) -> Int {
  steps = pursue(edit design, manner, max_steps)
  if design.meets_all() { steps + descend(edit design, max_steps) } else { steps }
}

// By now the blur has all but no say.
const most_urgency = 1e4

// Takes up to `max_steps` steps, and returns how many it took. It stops as soon as every
// requirement is met, or once it's getting no nearer.
fn pursue(edit design: Design, manner: Manner, max_steps: Int) -> Int {
  free = variables(design.prescription.marks)
  var urgency = manner.urgency, damping = 1.0, slow_steps = 0, steps = 0
  while steps < max_steps and slow_steps < 5 and not design.meets_all() {
    earlier = pull.shortfall(design)
    focal_error = design.focal_error
    is_utmost = urgency == most_urgency
    if take_pulled_step(edit design, free, Pull(design, urgency), manner, edit damping) {
      steps += 1
      is_nearer = pull.shortfall(design).is_under(earlier, 5e-3)
        or (manner.holds_focal_length and focal_error - design.focal_error > 1e-4)
      slow_steps = if is_utmost and not is_nearer { slow_steps + 1 } else { 0 }
    } else if is_utmost {
      break
    } else {
      damping = 1.0
      urgency *= 8.0
    }

    urgency = min(2.0 * urgency, most_urgency)
  }

  steps
}

// Tries ever more cautious steps until one gets somewhere.
fn take_pulled_step(
  edit design: Design,
  free: [Variable],
  pull: Pull,
  manner: Manner,
  edit damping: F64,
) -> Bool {
  model = Model.of(design, design.lens, free, pull, manner.stretch) else return false
  var focal_stride = if manner.holds_focal_length { some(model.start.focal_error) } else { none }
  for _ in 0..20 {
    if model.propose(design, damping, focal_stride) is some(lens)
        and model.advance(design, lens, manner) is some(next) {
      design = next
      damping /= 4.0
      return true
    }

    damping *= 4.0
    focal_stride = focal_stride.map(stride => stride / 2.0)
  }

  false
}

// Returns the lens's design if it's allowed, loses nothing and is a step forward.
fn Model.advance(self, design: Design, lens: Lens, manner: Manner) -> Design? {
  next = try keeping_up(design, lens)
  if manner.holds_focal_length and not (design.has_focal_length() and next.has_focal_length()) {
    return if next.focal_error < design.focal_error { next } else { none }
  }

  // This is over the design's rays, since one that's won back would seem to add to the blur.
  errors = (try reading.read(design, lens, @rings, @pull)).errors
  if math.dot(errors, errors) < math.dot(@start.errors, @start.errors) { next } else { none }
}
