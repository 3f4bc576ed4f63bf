// Finds surface that left no solid behind, such as a blade or a speck that lies between the sample
// points, or a flat sheet. Without this, the very thinnest parts would vanish unreported.
import parallel
import ./extent { Extent }
import ./geometry { Point, Triangle }
import ./grid { Grid }
import ./marks { Marks }
import ./mesh { Mesh }

const faces_for_a_core = 256

// Groups the cells that the surface passes through, and that touch no solid cell.
pub fn find(mesh: Mesh, is_solid: Marks, grid: Grid) -> List<Extent> {
  cells = grid.lattice
  touches_solid =
    widened(widened(widened(is_solid, cells.stride(0)), cells.stride(1)), cells.stride(2))
  found = parallel.filled_by(mesh.faces.size.ceil_div(faces_for_a_core), part => {
    var missed = Set<u32>()
    for face in part * faces_for_a_core..min((part + 1) * faces_for_a_core, mesh.faces.size) {
      each_point(mesh.triangle(face), grid.cell_size / 2.0, point => {
        cell = cells.index(grid.cell_at(point))
        if not touches_solid.has(cell) { missed.add(u32(cell)) }
      })
    }

    missed.keys()
  })

  var is_missed = Marks(is_solid.size)
  for part in found {
    for cell in part { is_missed.add(cell) }
  }

  extent.of_touching(is_missed, cells)
}

fn widened(cells: Marks, step: Int) -> Marks {
  Marks.by_words(
    cells.size,
    first => cells.word_from(first - step) | cells.word_from(first) | cells.word_from(first + step),
  )
}

// Covers the triangle with columns of points that stand on its longest edge, so a sliver needs few.
fn each_point(triangle: Triangle, spacing: F64, visit: fn(Point)) {
  if triangle.normal().length() == 0.0 { return }
  (corners, edges) = (triangle.corners(), triangle.opposite_edges())
  apex = edges.find_max_by(edge => edge.length()) else panic("a triangle has edges")
  (start, base) = (corners[(apex + 1) % 3], edges[apex])
  peak = (corners[apex] - start).dot(base) / base.length_squared()
  altitude = corners[apex] - (start + base * peak)

  each_fraction(base, spacing, along => {
    height = if along < peak {
      along / peak
    } else if along > peak {
      (1.0 - along) / (1.0 - peak)
    } else {
      1.0
    }

    column = altitude * height
    each_fraction(column, spacing, up => visit(start + base * along + column * up))
  })
}

// Goes from 0 to 1 in steps that are shorter than `spacing` along the line.
fn each_fraction(line: Point, spacing: F64, visit: fn(F64)) {
  count = 1 + ((line.length() / spacing).floor().to_int() else panic("the grid holds the line"))
  for step in 0..=count { visit(F64(step) / F64(count)) }
}
