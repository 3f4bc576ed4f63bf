// Finds surface that left no solid behind, such as a blade or a speck that lies between the sample
// points, or a flat sheet. Without this, the very thinnest parts would vanish unreported.
import ./extent { Extent }
import ./geometry { Point, Triangle }
import ./grid { Grid }
import ./mesh { Mesh }

// Groups the cells that the surface passes through, and that touch no solid cell.
pub fn find(mesh: Mesh, is_solid: [Bool], grid: Grid) -> List<Extent> {
  steps = grid.lattice.touching_steps()
  var is_missed = List.filled(is_solid.size, false)
  for index in 0..mesh.faces.size {
    each_point(mesh.triangle(index), grid.cell_size / 2.0, point => {
      cell = grid.lattice.index(grid.cell_at(point))
      is_missed[cell] = not steps.any(step => is_solid[cell + step])
    })
  }

  extent.of_touching(is_missed, grid.lattice)
}

// Covers the triangle with columns of points that stand on its longest edge, so a sliver needs few.
fn each_point(triangle: Triangle, spacing: F64, visit: fn(Point)) {
  if triangle.normal().length() == 0.0 { return }
  (corners, edges) = (triangle.corners(), triangle.opposite_edges())
  apex = edges.find_max_by(edge => edge.length()) else panic("a triangle has edges")
  (start, base) = (corners[(apex + 1) % 3], edges[apex])
  peak = (corners[apex] - start).dot(base) / base.length_squared()
  altitude = corners[apex] - (start + base * peak)

  each_fraction(base, spacing, along => {
    height = if along < peak {
      along / peak
    } else if along > peak {
      (1.0 - along) / (1.0 - peak)
    } else {
      1.0
    }

    column = altitude * height
    each_fraction(column, spacing, up => visit(start + base * along + column * up))
  })
}

// Goes from 0 to 1 in steps that are shorter than `spacing` along the line.
fn each_fraction(line: Point, spacing: F64, visit: fn(F64)) {
  count = 1 + ((line.length() / spacing).floor().to_int() else panic("the grid holds the line"))
  for step in 0..=count { visit(F64(step) / F64(count)) }
}
