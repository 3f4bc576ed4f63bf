// Shares a lattice's cells among the cores, in whole words of 64.
import parallel
import ./marks { Marks, each_bit }

// `add_for` adds the items for the word that begins with a given cell. Each share has `share_size`
// cells and gets its own list, and the lists are in the cells' order.
pub fn gather<T: Plain>(
  cell_count: Size,
  share_size: Int,
  add_for: pure fn(edit List<T>, Int),
) -> List<List<T>> {
  require share_size % 64 == 0

  parallel.filled_by(cell_count.ceil_div(share_size), share => {
    var items = List<T>()
    for first in share * share_size..(share + 1) * share_size by 64 { add_for(edit items, first) }
    items
  })
}

// These shares are small, since a few marked cells may take all the time.
const small_share = 1 << 13

// What `item_for` gives for each marked cell, in order.
pub fn filter_map<T: Plain>(cells: Marks, item_for: pure fn(Int) -> T?) -> List<T> {
  found = gather<T>(cells.size, small_share, (edit items, first) => {
    each_bit(cells.word_from(first), first, cell => {
      if item_for(cell) is some(item) { items.push(item) }
    })
  })

  found.flat_map(items => items)
}
