// What each stage of the search is given and hands on.
import ./descent
import ./design { Design }
import ./prescription { Marks }
import ./requirements { Requirement }

pub data Effort { steps: Size, rounds: Size }

// A lens under just the requirements that it's being held to, and the work that led to it.
pub data Attempt { design: Design, steps: Int = 0, swaps: Int = 0 }

pub fn Attempt.under(self, requirements: [Requirement]) -> Attempt {
  Attempt { ..self, design: @design.under(requirements) }
}

pub fn Attempt.with_marks(self, marks: [Marks]) -> Attempt {
  Attempt { ..self, design: @design.with_marks(marks) }
}

pub fn Attempt.descended(take self, effort: Effort) -> Attempt {
  @steps += descent.descend(edit @design, effort.steps)
  self
}

// Adds a lens to search from, unless it's there already.
pub fn add_start(edit starts: List<Attempt>, start: Attempt) {
  if not starts.any(each => each.design.lens == start.design.lens) { starts.push(start) }
}
