// Orders a mesh's faces as a k-d tree would, so that each group, bundle and tile that's cut from
// that order is compact, and has triangles of like size. Only speed depends on the order.
import parallel
import ./geometry { Bounds }
import ./mesh { Mesh }

// A run of faces is cut at a multiple of the largest of these that's shorter than it.
const units = [128, 64, 4]

// A triangle's size is a fourth coordinate: about the width of a bundle of such triangles.
const size_axis = 3
const size_weight = 6.0

type Axis = Int where 0 <= it <= size_axis
data Entry { place: [u16; 4], face: u32 }

// No two are equal, which `select` relies on to be quick.
fn Entry.key(self, axis: Axis) -> u64 { u64(@place[axis]) << 32 | u64(@face) }

pub spec fn has_each_once(order: [u32], faces: Int) -> Bool {
  order.size == faces and every face in 0..faces { order.count(listed => listed == face) == 1 }
}

// `space` has to hold the mesh.
pub fn of(mesh: Mesh, space: Bounds) -> List<u32> {
  claim has_each_once(result, mesh.faces.size)

  scale = 65_535.0 / space.diagonal()

  // The program's peak of memory is lower if this is made before the entries.
  var order = List.filled(mesh.faces.size, u32(0))
  var entries = parallel.filled_by(mesh.faces.size, face => {
    triangle = mesh.triangle(face)
    middle = triangle.middle() - space.low
    size = size_weight * triangle.normal().length().sqrt()
    var place = [u16(0); 4]
    for axis, length in [middle.x, middle.y, middle.z, size] {
      place[axis] = u16((length * scale).to_int_clamped(0, 65_535))
    }

    Entry { place, face: u32(face) }
  })

  spec unarranged = entries
  arrange(edit entries)
  for n, entry in entries { order[n] = entry.face }
  prove order == entries.map(entry => entry.face)
  prove every face in 0..order.size { order.count(listed => listed == face) == 1 } by {
    counts_once(unarranged, face)
  }

  order
}

proof fn counts_once(entries: [Entry], face: Int) {
  require every n, entry in entries { entry.face == n }
  decreases entries.size
  claim entries.count(entry => entry.face == face) == Int(0 <= face < entries.size)

  if entries.size > 0 { counts_once(entries[..entries.size - 1], face) }
}

fn arrange(edit entries: [Entry]) {
  claim is_permutation(entries, old entries)

  unit = units.first_where(unit => unit < entries.size) else return
  (axis, wanted) = best_cut(entries)
  cut = max(wanted.round_down(unit), unit)
  select(edit entries, cut, axis)
  if entries.size > 4096 {
    parallel.parts(edit entries, [0, cut, entries.size], (_, edit part) => arrange(edit part))
  } else {
    arrange(edit entries[..cut])
    arrange(edit entries[cut..])
  }
}

// The axis along which the entries spread the most, and how many of them to put first.
fn best_cut(entries: [Entry]) -> (Axis, Int) {
  var low = entries[0].place, high = entries[0].place
  for entry in entries {
    for axis in 0..4 {
      low[axis] = min(low[axis], entry.place[axis])
      high[axis] = max(high[axis], entry.place[axis])
    }
  }

  var widest: Axis = 0
  for axis in 1..4 {
    if high[axis] - low[axis] > high[widest] - low[widest] { widest = axis }
  }

  if widest != size_axis { return (widest, entries.size / 2) }

  // Cutting sizes at their median would thin out the usual triangles for the sake of a few odd
  // ones.
  halfway = (Int(low[size_axis]) + Int(high[size_axis])) / 2
  (size_axis, entries.count(entry => entry.place[size_axis] <= halfway))
}

// Moves the `cut` lowest entries to the front, by a quickselect with no branch in its inner loop.
fn select(edit entries: [Entry], cut: Int, axis: Axis) {
  claim is_permutation(entries, old entries)

  var from = 0, to = entries.size
  while from < cut < to {
    edit part = entries[from..to]
    [a, b, c] = [
      part[part.size / 5].key(axis),
      part[part.size / 2].key(axis),
      part[part.size * 6 / 7].key(axis),
    ]
    pivot = if part.size == 2 { max(a, b) } else { max(min(a, b), min(max(a, b), c)) }
    var lower = 0
    for at in 0..part.size {
      is_lower = part[at].key(axis) < pivot
      part.swap(at, lower)
      lower += Int(is_lower)
    }

    if from + lower <= cut { from += lower } else { to = from + lower }
  }
}
