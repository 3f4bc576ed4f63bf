// A value for each marked cell. The other cells take no room, which suits a thin layer of cells in
// a large lattice.
import ./marks { Marks, each_bit }
import ./shares

pub type CellValues<T: Plain> {
  pub readonly cells: Marks,
  earlier: List<u32>,  // For each word of cells, how many marked ones come before it.
  values: List<T>,     // In the order of their cells.
}

pub fn CellValues.filled<T: Plain>(take cells: Marks, value: T) -> CellValues<T> {
  (earlier, count) = running_counts(cells)
  CellValues { cells, earlier, values: List.filled(count, value) }
}

// The values are worked out on all cores.
pub fn CellValues.filled_by<T: Plain>(
  take cells: Marks,
  value_for: pure fn(Int) -> T,
) -> CellValues<T> {
  values = shares.filter_map<T>(cells, cell => value_for(cell))
  (earlier, _) = running_counts(cells)
  CellValues { cells, earlier, values }
}

// How many cells are marked before each word, and in all.
fn running_counts(cells: Marks) -> (List<u32>, Int) {
  var earlier = List.filled(cells.words.size, u32(0)), count = 0
  for n, word in cells.words {
    earlier[n] = u32(count)
    count += word.count_ones()
  }

  (earlier, count)
}

// How many marked cells come before one that's in the lattice.
inline fn CellValues.rank<T: Plain>(self, cell: Int) -> Int {
  @earlier[cell >> 6] + (@cells.words[cell >> 6] & ((u64(1) << (cell & 63)) - 1)).count_ones()
}

// The same for any cell.
inline fn CellValues.count_before<T: Plain>(self, cell: Int) -> Int {
  if cell < 0 { 0 } else if cell >= @cells.size { @values.size } else { @rank(cell) }
}

// The cell has to be marked, here and in `set`.
pub inline fn CellValues.at<T: Plain>(self, cell: Int) -> T { @values[@rank(cell)] }

pub inline fn CellValues.set<T: Plain>(edit self, cell: Int, value: T) {
  @values[@rank(cell)] = value
}

// The values of the marked cells from `start` up to `end`. Either may be beyond the lattice.
pub inline fn CellValues.between<T: Plain>(self, start: Int, end: Int) -> [T] {
  @values[@count_before(start)..@count_before(end)]
}

// The marked cells whose values pass a test.
pub inline fn CellValues.cells_where<T: Plain>(self, passes: fn(T) -> Bool) -> Marks {
  Marks.by_words(@cells.size, first => {
    var word: u64 = 0, place = Int(@earlier[first / 64])
    each_bit(@cells.word(first / 64), 0, bit => {
      word |= u64(passes(@values[place])) << bit
      place += 1
    })

    word
  })
}
