// How far a ball has to roll inside the solid, to get from one place where it fits to another.
import parallel
import ./lattice { Cell, Lattice, distance }
import ./marks { Marks }

// The ball moves between places that touch. It keeps to the solid's surface, so a search covers an
// area and not a volume.
pub type Track { lattice: Lattice, width: Int, is_center: read Marks, is_on_surface: Marks }

// `is_center` marks where the ball fits.
pub fn Track.new(is_center: Marks, lattice: Lattice, width: Int) -> Track {
  faces = lattice.face_steps()
  is_on_surface = Marks.by_words(is_center.size, first => {
    var is_buried = is_center.word_from(first)
    if is_buried == 0 { return 0 }
    for step in faces { is_buried &= is_center.word_from(first + step) }
    is_center.word_from(first) & ~is_buried
  })

  Track { lattice, width, is_center, is_on_surface }
}

// The ball rolls from one place on the surface to another, and jumps straight back.
pub data Trip { from: u32, to: u32 }

// Those of the trips that are longer than `limit`, even by the shortest way.
pub fn Track.too_long(self, take trips: List<Trip>, limit: F64) -> Set<Trip> {
  parallel.sort_by(edit trips, trip => (@block_of(trip), trip.from, trip.to))
  trips.dedup()
  blocks = trips.chunks_by(trip => @block_of(trip)).list()
  Set.of(parallel.map(blocks, block => @too_long_in(block, limit)).flat_map(found => found))
}

// Trips are taken together if they begin in the same cube, which is as wide as the ball.
fn Track.block_of(self, trip: Trip) -> Int {
  [x, y, z] = @lattice.cell(trip.from)
  @lattice.index([x / @width, y / @width, z / @width])
}

// A sum of moves is rounded by far less than this.
const rounding = 1e-6

// A wall has thousands of trips that are much alike. Moving a trip's ends changes its way by no
// more than they were moved, so one long search settles most of its neighbors too.
fn Track.too_long_in(self, block: [Trip], limit: F64) -> List<Trip> {
  var waiting = copy block, found = List<Trip>()
  reach = F64(@width / 2)
  while waiting.pop() is some(trip) {
    // It goes on past the limit, to have some length to spare for the neighbors.
    furthest = limit - @jump(trip) + 2.0 * reach
    way = @search(trip.from, trip.to, furthest).get(trip.to)
    if (way else F64.infinity()) > limit - @jump(trip) { found.push(trip) }
    (least, most) = (way else furthest, way else F64.infinity())

    // After a short search, it's quicker to make the others too.
    if waiting.is_empty() or least < 2.0 * reach { continue }
    (near_from, near_to) = (@search(trip.from, none, reach), @search(trip.to, none, reach))
    waiting.retain(other => {
      (some(a), some(b)) = (near_from.get(other.from), near_to.get(other.to)) else return true
      (doubt, allowed) = (a + b + rounding, limit - @jump(other))
      if least - doubt > allowed { found.push(other) }
      least - doubt <= allowed < most + doubt
    })
  }

  found
}

fn Track.jump(self, trip: Trip) -> F64 {
  distance(@lattice.cell(trip.from), @lattice.cell(trip.to))
}

// The ball has rolled this far to get to `at`, and can't reach its goal in under `least_total`.
data Route { at: u32, rolled: F64, least_total: F64 }

fn is_shorter(a: Route, b: Route) -> Bool { a.least_total < b.least_total }

// The length of the shortest way to the goal, or with no goal to every place, if that's within the
// limit. This is an A* search that keeps only what it visits, since it runs many times in a large
// lattice.
fn Track.search(self, from: u32, goal: u32?, limit: F64) -> Map<u32, F64> {
  goal_cell = goal.map(place => @lattice.cell(place))
  var shortest = Map.of_pairs([(from, 0.0)]), routes = Heap<Route>()
  routes.push(Route { at: from, rolled: 0.0, least_total: 0.0 }, is_shorter)
  while routes.pop(is_shorter) is some(route) and route.at != goal {
    if route.rolled > shortest[route.at] { continue }
    here = @lattice.cell(route.at)
    @each_move(here, there => {
      rolled = route.rolled + distance(here, there)
      least_total = rolled + (goal_cell.map(end => distance(there, end)) else 0.0)
      if least_total > limit { return }
      next = u32(@lattice.index(there))
      edit best = shortest.get_or_insert(next, F64.infinity())
      if rolled < best {
        best = rolled
        routes.push(Route { at: next, rolled, least_total }, is_shorter)
      }
    })
  }

  shortest
}

inline fn Track.each_move(self, here: Cell, visit: fn(Cell)) {
  @lattice.each_touching(here, @is_on_surface, there => {
    // A wider ball overlaps itself as it moves, but this one could slip through a pinch.
    if @width > 1 or is_joined_by_faces(here, there, @is_center, @lattice) { visit(there) }
  })
}

// Whether marked cells lead from one cell to another that it touches, along one axis at a time.
fn is_joined_by_faces(from: Cell, to: Cell, is_marked: Marks, lattice: Lattice) -> Bool {
  from == to or [0, 1, 2].any(axis => {
    var next = from
    next[axis] = to[axis]
    next != from
      and is_marked.has(lattice.index(next))
      and is_joined_by_faces(next, to, is_marked, lattice)
  })
}
