fn is_step(step: List<F64>?, expected: [F64]) -> Bool {
  step is some(found) and every at, part in found { part.is_near(expected[at], 1e-4) }
}

// With no damping and no limits, the best step is (1, 2).
fn solve_bowl(damping: F64, limits: [Limit]) -> List<F64>? {
  Problem([[1.0, 0.0], [0.0, 1.0]]).solve([-1.0, -2.0], damping, limits)
}

test "a line is fitted through three points" {
  problem = Problem([[1.0, 1.0, 1.0], [0.0, 1.0, 2.0]])
  expect is_step(problem.solve([-6.0, 0.0, 0.0], 0.0, []), [5.0, -3.0])
}

test "damping shortens the step, and lets a variable have no effect" {
  expect is_step(solve_bowl(1.0, []), [0.5, 1.0])
  idle = Problem([[1.0], [0.0]])
  expect idle.solve([-1.0], 0.0, []) is none
  expect is_step(idle.solve([-1.0], 1.0, []), [0.5, 0.0])
}

test "a step slides along a limit, even one that's repeated" {
  limit = Limit { gradient: [-1.0, -1.0], least: -1.0 }
  expect is_step(solve_bowl(0.0, List.filled(each(1, 3), limit)), [0.0, 1.0])
}

test "limits that conflict give a compromise" {
  above = Limit { gradient: [1.0, 0.0], least: 5.0 }
  below = Limit { gradient: [-1.0, 0.0], least: -3.0 }
  hopeless = Limit { gradient: [0.0, 0.0], least: 1.0 }
  expect is_step(solve_bowl(0.0, [above, below, hopeless]), [4.0, 2.0])
}

test "only the limits that conflict give up their spare room" {
  above = Limit { gradient: [1.0, 0.0], least: 3.0, spare: 1.0 }
  below = Limit { gradient: [-0.01, 0.0], least: -0.03, spare: 1.0 }
  apart = Limit { gradient: [0.0, 1.0], least: 3.0, spare: 1.0 }
  expect is_step(solve_bowl(0.0, [above, below, apart]), [3.0, 4.0])
}

type Small = Int where -4 <= it <= 4

fn floats(values: [Small]) -> List<F64> { values.map(value => F64(value)) }

test "the step is within the limits, and no point of a grid that's within them is better" (
  columns: [[Small; 3]; 3],
  errors: [Small; 3],
  inside: [Small; 3],
  walls: List<([Small; 3], Bool)>,
) {
  // Every limit allows the point `inside`, and some only just do.
  limits = walls.map(((gradient, has_room)) => Limit {
    gradient: floats(gradient),
    least: math.dot(floats(gradient), floats(inside)) - if has_room { 1.0 } else { 0.0 },
  })

  step = Problem(columns.map(column => floats(column))).solve(floats(errors), 0.5, limits)
    else panic("a damped problem has a solution")
  expect limits.all(limit => math.dot(limit.gradient, step) >= limit.least - 1e-4)

  for code in 0..9 * 9 * 9 {
    rival = [F64(code % 9 - 4), F64(code / 9 % 9 - 4), F64(code / 81 - 4)]
    if limits.all(limit => math.dot(limit.gradient, rival) >= limit.least) {
      expect cost(columns, errors, step) <= cost(columns, errors, rival) + 1e-3
    }
  }
}

fn cost(columns: [[Small; 3]; 3], errors: [Small; 3], step: [F64]) -> F64 {
  var total = 0.5 * math.dot(step, step)
  for row in 0..3 {
    var error = F64(errors[row])
    for at in 0..3 { error += F64(columns[at][row]) * step[at] }
    total += error * error
  }

  total
}
