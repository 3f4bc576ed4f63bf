// The plain version of regions.stet, which floods one cell at a time.

// Each cell's region, or 0.
pub fn labels(is_marked: [Bool], steps: [Int]) -> List<u32> {
  var found = List.filled(is_marked.size, u32(0)), count: u32 = 0
  for cell in 0..is_marked.size {
    if is_marked[cell] and found[cell] == 0 {
      count += 1
      flood(edit found, is_marked, steps, cell, count)
    }
  }

  found
}

fn flood(edit found: [u32], is_marked: [Bool], steps: [Int], seed: Int, label: u32) {
  var reached: List<Int> = [seed]
  found[seed] = label
  while reached.pop() is some(cell) {
    for step in steps {
      next = cell + step
      if is_marked.get(next) == true and found[next] == 0 {
        found[next] = label
        reached.push(next)
      }
    }
  }
}
