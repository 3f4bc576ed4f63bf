// The plain version of the repairs, from the sculptor's words. It works on sets of places.
import ./lattice { Cell, Lattice }
import ./plain_thin
import ./solids { is_in_box, marked, places_of }

pub type Cells = Set<Cell>

fn beside(cell: Cell) -> List<Cell> {
  [x, y, z] = cell
  [[x - 1, y, z], [x + 1, y, z], [x, y - 1, z], [x, y + 1, z], [x, y, z - 1], [x, y, z + 1]]
}

fn touching(cell: Cell) -> List<Cell> { box(moved(cell, [-1; 3]), moved(cell, [1; 3])) }

fn groups(cells: Cells, neighbors: fn(Cell) -> List<Cell>) -> List<Cells> {
  var found = List<Cells>()
  for start in cells {
    if found.any(group => group.has(start)) { continue }
    var group = Set.of([start]), waiting: List<Cell> = [start]
    while waiting.pop() is some(cell) {
      for next in neighbors(cell) {
        if cells.has(next) and not group.has(next) {
          group.add(next)
          waiting.push(next)
        }
      }
    }

    found.push(group)
  }

  found
}

// For the empty cells near a piece, the fewest that lead there from it, counting the last.
fn distances(piece: Cells, solid: Cells, furthest: Int) -> Map<Cell, Int> {
  var found = Map<Cell, Int>(), front = piece.keys()
  for distance in 1..=furthest {
    for cell in replace(edit front, []).flat_map(earlier => beside(earlier)) {
      if not solid.has(cell) and not found.has(cell) {
        found[cell] = distance
        front.push(cell)
      }
    }
  }

  found
}

pub fn joined(solid: Cells, main_cell: Cell, longest_gap: Int) -> Cells {
  pieces = groups(solid, beside)
  from_each = pieces.map(piece => distances(piece, solid, longest_gap))
  var added = Set<Cell>()
  for n, piece in pieces {
    if piece.has(main_cell) { continue }

    // The length of the shortest way through each cell to each other piece.
    var ways = List<(Cell, Int)>()
    for cell, distance in from_each[n] {
      for other, from_other in from_each {
        if other != n and from_other.get(cell) is some(rest) {
          ways.push((cell, distance + rest - 1))
        }
      }
    }

    gap = ways.map(way => way.1).min() else continue
    for (cell, length) in ways {
      if length == gap and gap <= longest_gap { added.add(cell) }
    }
  }

  added
}

fn box(low: Cell, high: Cell) -> List<Cell> {
  var cells = List<Cell>()
  for z in low[2]..=high[2] {
    for y in low[1]..=high[1] {
      for x in low[0]..=high[0] { cells.push([x, y, z]) }
    }
  }

  cells
}

fn moved(cell: Cell, way: Cell, times: Int = 1) -> Cell {
  [cell[0] + times * way[0], cell[1] + times * way[1], cell[2] + times * way[2]]
}

// The cells of a cube whose centers are in the ball that fills it.
pub fn ball(width: Int) -> List<Cell> {
  box([0; 3], [width - 1; 3])
    .filter(cell => cell.sum(place => (2 * place + 1 - width).pow(2)) <= width.pow(2))
}

// The first and last cells that a ball may reach.
pub data Room { low: Cell, high: Cell }

pub fn thickened(solid: Cells, thin_cells: Cells, room: Room, width: Int) -> Cells {
  shape = ball(width)
  var added = Set<Cell>(), at_place = Map<Cell, List<Cell>>()
  for cell in thin_cells {
    places = shape.map(part => moved(cell, part, -1))
    for place in places {
      if at_place.has(place) { continue }
      covered = shape.map(part => moved(place, part))
      has_room = covered.all(part => is_in_box(part, room.low, room.high))
      at_place[place] = covered.filter(part => has_room and not solid.has(part))
    }

    fewest = places.map(place => at_place[place].size).filter(size => size > 0).min()
    for place in places {
      if at_place[place].size == fewest { added.extend(at_place[place]) }
    }
  }

  added
}

pub fn brought_back(missed: Cells, kept: Cells) -> Cells {
  var added = Set<Cell>()
  for surface in groups(missed, touching) {
    links =
      surface.keys().flat_map(touching).filter(cell => touching(cell).any(next => kept.has(next)))
    if not links.is_empty() { added.extend(links + surface.keys()) }
  }

  added
}

fn filled(solid: Cells, room: Room, largest_hollow: Int) -> Cells {
  outside = moved(room.low, [-1; 3])
  empty = Set.of(box(outside, moved(room.high, [1; 3]))).difference(solid)
  small =
    groups(empty, beside).filter(space => not space.has(outside) and space.size <= largest_hollow)
  Set.of(small.flat_map(hollow => hollow.keys()))
}

fn thin_cells(solid: Cells, room: Room, width: Int) -> Cells {
  origin = moved(room.low, [-1; 3])
  [x, y, z] = moved(room.high, origin, -1)
  lattice = Lattice { sides: [x + 2, y + 2, z + 2] }
  is_thin = plain_thin.find(marked(lattice, cell => solid.has(moved(cell, origin))), lattice, width)
  Set.of(places_of(is_thin, lattice).map(cell => moved(cell, origin)))
}

// Sizes are in cells.
pub data Request { fill: Int?, join: Int?, thickness: Int? }

// The cells that are filled, joined and thickened. `sampled` is the grid that the report gives.
pub fn all(
  request: Request,
  kept: Cells,
  missed: Cells,
  main_cell: Cell,
  sampled: Room,
) -> List<Cells> {
  width = max(request.thickness else 0, 2)
  var room = Room { low: moved(sampled.low, [-width; 3]), high: moved(sampled.high, [width; 3]) }
  room.low[2] = kept.map(cell => cell[2]).min() else panic("a cell is kept")
  var added = List.filled(3, Set<Cell>())
  if request.thickness is not none {
    added[2].add_all(
      brought_back(missed, kept).filter(cell => cell[2] >= room.low[2] and not kept.has(cell))
    )
  }

  loop {
    solid = kept.union(added[0]).union(added[1]).union(added[2])
    repairs = [
      request.fill.map(limit => filled(solid, room, limit)),
      request.join.map(limit => joined(solid, main_cell, limit)),
      request.thickness.map(least => thickened(solid, thin_cells(solid, room, least), room, width)),
    ].map(cells => cells else Set<Cell>())
    first = repairs.find_where(cells => not cells.is_empty()) else return added
    added[first].add_all(repairs[first])
  }
}
