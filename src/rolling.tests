import random
import ./plain_rolling
import ./solids { marked, reachable, speckled }

fn can_roll(is_center: Marks, room: Lattice, width: Int, from: Int, to: Int, limit: F64) -> Bool {
  (track, trip) = (Track(is_center, room, width), Trip { from: u32(from), to: u32(to) })
  track.too_long([trip], limit + track.jump(trip)).is_empty()
}

test "the ball rolls around the end of a slit, and cuts its corners" {
  room = Lattice { sides: [8, 5, 3] }
  hairpin = marked(room, cell => cell[1] != 2 or cell[0] == 6)
  (from, to) = (room.index([1, 1, 1]), room.index([1, 3, 1]))

  // That's 8 straight moves and 2 diagonal ones.
  expect can_roll(Marks.of(hairpin), room, 2, from, to, 10.83)
  expect not can_roll(Marks.of(hairpin), room, 2, from, to, 10.82)
}

test "the ball goes around a block's middle, and not through it" {
  room = Lattice { sides: [5, 5, 5] }
  block = marked(room, _ => true)
  (from, to) = (room.index([1, 2, 2]), room.index([3, 2, 2]))
  expect can_roll(Marks.of(block), room, 2, from, to, 2.83)
  expect not can_roll(Marks.of(block), room, 2, from, to, 2.82)
}

// Whether a flood through the faces of these cells gets from `a` to `b`, within the box around
// those.
fn is_open(a: Cell, b: Cell, cells: [Cell]) -> Bool {
  box = Lattice {
    sides: [(a[0] - b[0]).abs() + 1, (a[1] - b[1]).abs() + 1, (a[2] - b[2]).abs() + 1],
  }

  is_marked = List.filled_by(box.count(), index => {
    var cell = a
    for axis, moved in box.cell(index) { cell[axis] += moved * (b[axis] - a[axis]) }
    cells.has(cell)
  })

  reachable(box, is_marked, 0).has(box.count() - 1)
}

// A slow model, which shortens routes among these cells until none can be shortened.
fn lengths_from(start: Int, cells: [Cell], width: Int) -> List<F64> {
  var lengths = List.filled(cells.size, F64.infinity())
  lengths[start] = 0.0
  loop {
    before = copy lengths
    for i, a in cells {
      for j, b in cells {
        squared = (a[0] - b[0]).pow(2) + (a[1] - b[1]).pow(2) + (a[2] - b[2]).pow(2)
        if squared <= 3 and (width > 1 or is_open(a, b, cells)) {
          lengths[j] = min(lengths[j], lengths[i] + F64(squared).sqrt())
        }
      }
    }

    if lengths == before { return lengths }
  }
}

test "the ball can roll just as far as the shortest route allows" (seed: u64) {
  var rng = random.new(seed)
  room = Lattice { sides: [8, 6, 4] }  // It's too low to have a middle.
  is_center = speckled(room, rng.next())
  places = List.filled_by(room.count(), index => index).filter(index => is_center[index])
  if places.is_empty() { return }
  (start, limit, width) = (rng.below(places.size), 8.0 * rng.float(), each(1, 2))
  expect places.map(to => can_roll(Marks.of(is_center), room, width, places[start], to, limit))
    == lengths_from(start, places.map(index => room.cell(index)), width)
      .map(length => length <= limit)
}

test "trips that are taken together are too long just when each is by itself" (seed: u64) {
  var rng = random.new(seed)
  (room, density) = (Lattice { sides: [20, 20, 3] }, 0.4 + 0.4 * rng.float())
  is_center = Marks.of(marked(room, _ => rng.chance(density)))
  places = List.filled_by(room.count(), index => u32(index)).filter(index => is_center.has(index))
  (width, limit) = (rng.between(1, 12), F64(rng.between(5, 50)))

  // They run between two spots, so that many are alike.
  ends = List.filled_by(2, _ => {
    spot = room.cell(places[rng.below(places.size)])
    places.filter(place => distance(room.cell(place), spot) < 4.0)
  })

  trips = List.filled_by(40, _ => {
    Trip { from: ends[0][rng.below(ends[0].size)], to: ends[1][rng.below(ends[1].size)] }
  })

  expect Track(is_center, room, width).too_long(trips, limit) == Set.of(trips.filter(trip => {
    jump = distance(room.cell(trip.from), room.cell(trip.to))
    not plain_rolling.can_roll(is_center, room, width, trip.from, trip.to, limit - jump)
  }))
}
