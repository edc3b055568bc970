// Damped least squares with linear limits. It knows nothing about lenses.
import math

// A limit on a step: `dot(gradient, step) >= least`, and by `spare` more if the others leave room.
pub data Limit { gradient: List<F64>, least: F64, spare: F64 = 0.0 }

// The normal equations for making `errors + jacobian * step` small.
pub type Problem { columns: List<List<F64>>, matrix: List<List<F64>> }

// Each column says how the errors change with one variable.
pub fn Problem.new(take columns: List<List<F64>>) -> Problem {
  Problem { matrix: lower_products(columns), columns }
}

// Returns the step that minimizes the squared errors, plus `damping` times its own squared length,
// within the limits. If they conflict it's a compromise between them, so the caller has to check
// it. Returns none if the damping is too small for the equations to be solved.
pub fn Problem.solve(self, errors: [F64], damping: F64, take limits: List<Limit>) -> List<F64>? {
  factor = try Factor.of(@matrix, damping)
  loop {
    step = try @solve_with_spares(factor, errors, limits)

    // A compromise falls well short of the limits that conflict, so those give up their spares.
    var is_settled = true
    for edit limit in limits {
      if limit.spare > 0.0 and math.dot(limit.gradient, step) < limit.least + 0.9 * limit.spare {
        limit.spare = 0.0
        is_settled = false
      }
    }

    if is_settled { return step }
  }
}

fn Problem.solve_with_spares(self, factor: Factor, errors: [F64], limits: [Limit]) -> List<F64>? {
  // In the factor's coordinates, the cost is just the distance from the best unlimited step.
  var best = factor.forward(@columns.map(column => -math.dot(column, errors)))
  var normals = List<List<F64>>(), shortfalls = List<F64>()
  for limit in limits {
    normal = factor.forward(limit.gradient)
    length = math.dot(normal, normal).sqrt()
    if length == 0.0 { continue }  // No step affects this limit.
    normals.push(normal.map(part => part / length))
    shortfalls.push((limit.least + limit.spare - math.dot(normal, best)) / length)
  }

  for at, part in try shortest_move(normals, shortfalls, best.size) { best[at] += part }
  factor.backward(best)
}

// A limit that's being pressed against, and how hard it pushes back.
data Contact { limit: Int, force: F64 }

// This much give in each limit keeps those that repeat or conflict solvable.
const give = 1e-11

// Returns the shortest move with `dot(normals[i], move) >= shortfalls[i]` for each i. This is
// Lawson and Hanson's active set method, on the dual problem.
fn shortest_move(normals: [List<F64>], shortfalls: [F64], size: Int) -> List<F64>? {
  tolerance = 1e-10 * (shortfalls.max() else 0.0).abs()
  var contacts = List<Contact>(), move = List.filled(size, 0.0)

  // The method ends by itself, but rounding could make it cycle.
  for _ in 0..3 * normals.size {
    var unmet = List.filled_by(normals.size, at => shortfalls[at] - math.dot(normals[at], move))
    for contact in contacts { unmet[contact.limit] = 0.0 }
    worst = unmet.find_max_by(amount => amount) else break
    if unmet[worst] <= tolerance { break }

    contacts.push(Contact { limit: worst, force: 0.0 })
    contacts = try settle(contacts, normals, shortfalls)
    move = List.filled_by(size, at => contacts.sum(each => each.force * normals[each.limit][at]))
  }

  move
}

// Finds the forces that hold the move exactly at these limits, and lets go of any that would pull.
fn settle(take contacts: List<Contact>, normals: [List<F64>], shortfalls: [F64]) -> List<Contact>? {
  loop {
    factor = try Factor.of(lower_products(contacts.map(each => normals[each.limit])), give)
    wanted = factor.backward(factor.forward(contacts.map(each => shortfalls[each.limit])))

    // Move toward the wanted forces, but only until the first of them reaches zero.
    var share = 1.0, released: Int? = none
    for at, contact in contacts {
      if wanted[at] < 0.0 and contact.force / (contact.force - wanted[at]) <= share {
        share = contact.force / (contact.force - wanted[at])
        released = at
      }
    }

    for at, edit contact in contacts { contact.force += share * (wanted[at] - contact.force) }
    _ = contacts.remove(released else return contacts)
  }
}

// Returns the lower triangle of the vectors' dot products with each other.
fn lower_products(vectors: [List<F64>]) -> List<List<F64>> {
  List.filled_by(vectors.size, row => vectors[..row + 1].map(each => math.dot(vectors[row], each)))
}

// The Cholesky factor of a symmetric matrix: the lower triangle L for which it's L * transpose(L).
type Factor { rows: List<List<F64>> }

// Adds `damping` along the diagonal first. Returns none unless that's positive definite.
fn Factor.of(lower: [List<F64>], damping: F64) -> Factor? {
  var factor = Factor { rows: [] }
  for at, given in lower {
    var row = factor.forward(given[..at])
    pivot = given[at] + damping - math.dot(row, row)
    if not (pivot > 0.0) { return none }
    row.push(pivot.sqrt())
    factor.rows.push(row)
  }

  factor
}

// Solves L * x = values.
fn Factor.forward(self, values: [F64]) -> List<F64> {
  var x = List<F64>()
  for at, row in @rows { x.push((values[at] - math.dot(row[..at], x)) / row[at]) }
  x
}

// Solves transpose(L) * x = values.
fn Factor.backward(self, take values: List<F64>) -> List<F64> {
  for at, row in reverse @rows {
    values[at] /= row[at]
    for earlier in 0..at { values[earlier] -= row[earlier] * values[at] }
  }

  values
}
