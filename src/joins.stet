// Finds the shortest ways through empty cells from each floating piece to the nearest other piece.
import ./lattice { Lattice }
import ./marks { Marks, Run }
import ./regions

// Marks every cell on such a way, if it has no more than `longest_gap` of them. A shortest way
// keeps within the box around its two ends, so `is_open` needn't have any cell beyond the solid's.
pub fn find(
  is_solid: Marks,
  is_open: Marks,
  lattice: Lattice,
  main_cell: Int,
  longest_gap: Int,
) -> Marks {
  pieces = regions.find(is_solid, lattice.face_steps())
  main = pieces.label_of(main_cell)
  var floating = Map<u32, List<Run>>()
  for index, piece in pieces.labels {
    if piece != main { floating.get_or_insert(piece, []).push(pieces.runs[index]) }
  }

  var search = Search { steps: lattice.face_steps(), is_goal: is_solid, is_unvisited: is_open }
  var joins = Marks(is_solid.size)
  for _, runs in floating {
    var piece = List<u32>()
    for run in runs {
      for cell in run.start..run.end { piece.push(cell) }
    }

    search.add_shortest_ways(edit joins, piece, longest_gap)
  }

  joins
}

// Each search leaves the marks as it found them, so it only takes time for the cells that it
// visits.
type Search { steps: [Int; 6], is_goal: Marks, is_unvisited: Marks }

fn Search.add_shortest_ways(edit self, edit joins: Marks, piece: [u32], longest_gap: Int) {
  for cell in piece { @is_goal.remove(cell) }

  // Each layer is one cell further from the piece.
  var layers: List<List<u32>> = [], has_arrived = false
  while not has_arrived and layers.size < longest_gap {
    layer = @visit_around(if layers.last() is some(last) { last[..] } else { piece })
    if layer.is_empty() { break }
    has_arrived = layer.any(cell => @is_beside_goal(cell))
    layers.push(layer)
  }

  // Going back, a cell is on a way if it's beside another piece, or a later cell that's on one.
  var later = List<u32>()
  while layers.pop() is some(layer) {
    for cell in layer { @is_unvisited.add(cell) }
    if not has_arrived { continue }
    for cell in later { @is_goal.add(cell) }
    on_way = layer.filter(cell => @is_beside_goal(cell))
    for cell in later { @is_goal.remove(cell) }
    for cell in on_way { joins.add(cell) }
    later = on_way
  }

  for cell in piece { @is_goal.add(cell) }
}

fn Search.is_beside_goal(self, cell: Int) -> Bool { @steps.any(step => @is_goal.has(cell + step)) }

fn Search.visit_around(edit self, cells: [u32]) -> List<u32> {
  var visited = List<u32>()
  for cell in cells {
    for step in @steps {
      next = cell + step
      if @is_unvisited.has(next) {
        @is_unvisited.remove(next)
        visited.push(u32(next))
      }
    }
  }

  visited
}
