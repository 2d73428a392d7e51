// Air doesn't squash, so each room pushes on its walls just hard enough to keep its area.
import ./air { outside }
import ./foam { Foam, puff_area }
import ./geometry { Point }
import ./survey

// Changes the velocities so that, after the next move, every room has the area of its puffs.
pub fn push_walls(foam: Foam, edit velocities: List<Point>) {
  // The work goes by the rooms that there are now, and not by the most that there have ever been.
  claim before solve(rows, _) { rows.size == foam.air.rooms().size + 1 }

  areas = survey.areas(
    foam,
    List.filled_by(foam.beads.size, bead => foam.position(bead) + velocities[bead]),
  )

  // Each room has a row of the equations, and the outside has the first.
  var row_of = List.filled(areas.size, 0), shortfalls: List<F64> = [0.0]
  for room in foam.air.rooms() {
    row_of[room] = shortfalls.size
    shortfalls.push(F64(foam.air.held_by(room)) * puff_area - areas[room])
  }

  pressures = solve(yielding(foam, row_of, shortfalls.size), shortfalls)
  for strip in foam.strips {
    along = foam.position(strip.from) - foam.position(strip.to)
    excess = pressures[row_of[strip.left]] - pressures[row_of[strip.right]]
    push = along.perpendicular() * (excess * 0.5)
    velocities[strip.from] += push
    velocities[strip.to] += push
  }
}

// Row a, column b is about how much room a grows in a tick for each unit of pressure in room b.
// The outside gets a row that holds its pressure at 0.
fn yielding(foam: Foam, row_of: [Int], count: Size) -> List<List<F64>> {
  var rows = List.filled(count, List.filled(count, 0.0))
  for strip in foam.strips {
    give = (foam.position(strip.to) - foam.position(strip.from)).length_squared()
    (left, right) = (row_of[strip.left], row_of[strip.right])
    rows[left][left] += give
    rows[right][right] += give
    rows[left][right] -= give
    rows[right][left] -= give
  }

  rows[row_of[outside]].fill(0.0)
  for i, edit row in rows {
    if row[i] == 0.0 { row[i] = 1.0 }
  }

  rows
}

// Gaussian elimination. Each row's largest entry is on the diagonal, so no rows need swapping.
fn solve(take rows: List<List<F64>>, take totals: List<F64>) -> List<F64> {
  count = totals.size
  for pivot in 0..count {
    for row in pivot + 1..count {
      factor = rows[row][pivot] / rows[pivot][pivot]
      if factor == 0.0 { continue }
      for column in pivot..count { rows[row][column] -= factor * rows[pivot][column] }
      totals[row] -= factor * totals[pivot]
    }
  }

  for row in reverse 0..count {
    for column in row + 1..count { totals[row] -= rows[row][column] * totals[column] }
    totals[row] /= rows[row][row]
  }

  totals
}

expect solve([[2.0, -1.0], [-1.0, 4.5]], [1.0, 11.5]) == [2.0, 3.0]
