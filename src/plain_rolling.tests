// The plain version of rolling.stet, which makes a search of its own for each trip.
import ./lattice { Cell, Lattice, distance }
import ./marks { Marks }

// The ball has rolled this far to get to `at`, and can't reach its goal in under `least_total`.
data Route { at: Int, rolled: F64, least_total: F64 }

fn is_shorter(a: Route, b: Route) -> Bool { a.least_total < b.least_total }

// `is_center` marks where the ball fits, and the ball moves between such cells that touch. This is
// an A* search.
pub fn can_roll(
  is_center: Marks,
  lattice: Lattice,
  width: Int,
  from: Int,
  to: Int,
  limit: F64,
) -> Bool {
  (moves, faces, goal) = (lattice.touching_steps(), lattice.face_steps(), lattice.cell(to))
  var shortest = Map.of_pairs([(from, 0.0)]), routes = Heap<Route>()
  routes.push(Route { at: from, rolled: 0.0, least_total: 0.0 }, is_shorter)
  while routes.pop(is_shorter) is some(route) and route.least_total <= limit {
    if route.at == to { return true }
    if route.rolled > shortest[route.at] { continue }
    here = lattice.cell(route.at)
    for step in moves {
      next = route.at + step
      if not is_center.has(next) { continue }

      // The ball keeps to the solid's surface, so the search covers an area and not a volume.
      if faces.all(face => is_center.has(next + face)) { continue }
      there = lattice.cell(next)

      // A wider ball overlaps itself as it moves, but this one could slip through a pinch.
      if width == 1 and not is_joined_by_faces(here, there, is_center, lattice) { continue }
      rolled = route.rolled + distance(here, there)
      edit best = shortest.get_or_insert(next, F64.infinity())
      if rolled < best {
        best = rolled
        routes.push(
          Route { at: next, rolled, least_total: rolled + distance(there, goal) },
          is_shorter,
        )
      }
    }
  }

  false
}

// Whether marked cells lead from one cell to another that it touches, along one axis at a time.
fn is_joined_by_faces(from: Cell, to: Cell, is_marked: Marks, lattice: Lattice) -> Bool {
  from == to or [0, 1, 2].any(axis => {
    var next = from
    next[axis] = to[axis]
    next != from
      and is_marked.has(lattice.index(next))
      and is_joined_by_faces(next, to, is_marked, lattice)
  })
}
