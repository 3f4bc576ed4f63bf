// Groups marked cells into connected regions, such as pieces, hollows or thin parts.

// Regions are numbered from 1, in the order of their first cells. A cell in none is labeled 0.
pub type Regions { pub readonly labels: List<u32>, pub readonly count: u32 }
  claim every label in @labels { label <= @count }

// Two marked cells are in the same region if a step leads from each to the other.
pub spec fn joins_neighbors(labels: [u32], steps: [Int]) -> Bool {
  every a in 0..labels.size {
    every b in 0..labels.size {
      if labels[a] != 0 and labels[b] != 0 and steps.has(b - a) and steps.has(a - b) {
        labels[a] == labels[b]
      }
    }
  }
}

// `steps` has what each move to a neighbor adds to a cell's number, and the opposite of each.
pub fn find(is_marked: [Bool], steps: [Int]) -> Regions {
  claim result.labels.size == is_marked.size
  claim every cell, label in result.labels { (label != 0) == is_marked[cell] }
  claim joins_neighbors(result.labels, steps)

  var labels = List.filled(is_marked.size, u32(0)), count: u32 = 0
  for cell in 0..is_marked.size {
    // Neither of two explored neighbors has a higher label than the other, so they have the same.
    invariant every at, label in labels { label == 0 or is_explored(labels, is_marked, steps, at) }

    if is_marked[cell] and labels[cell] == 0 {
      count += 1
      flood(edit labels, is_marked, steps, cell, count)
    }
  }

  Regions { labels, count }
}

// Each of the cell's marked neighbors was reached by its flood or an earlier one.
spec fn is_explored(labels: [u32], is_marked: [Bool], steps: [Int], cell: Int) -> Bool {
  0 <= cell < labels.size and labels.size == is_marked.size and every step in steps {
    if 0 <= cell + step < labels.size and is_marked[cell + step] {
      0 < labels[cell + step] <= labels[cell]
    }
  }
}

// The only change is that some marked cells without a label have been given this one.
spec fn only_adds(label: u32, before: [u32], after: [u32], is_marked: [Bool]) -> Bool {
  before.size == after.size == is_marked.size and every cell in 0..after.size {
    after[cell] == before[cell] or (is_marked[cell] and before[cell] == 0 and after[cell] == label)
  }
}

// `reached` lists just the cells with this label.
spec fn is_queue(reached: [u32], label: u32, labels: [u32]) -> Bool {
  (every cell in reached { cell < labels.size and labels[cell] == label })
    and every cell in 0..labels.size {
      labels[cell] != label or any i in 0..reached.size { reached[i] == cell }
    }
}

fn flood(edit labels: [u32], is_marked: [Bool], steps: [Int], seed: Int, label: u32) {
  proved require labels.size == is_marked.size, 0 <= seed < labels.size
  proved require is_marked[seed], labels[seed] == 0, every earlier in labels { earlier < label }
  claim only_adds(label, old labels, labels, is_marked), labels[seed] == label
  claim every at in 0..labels.size {
    labels[at] != label or is_explored(labels, is_marked, steps, at)
  }

  var reached: List<u32> = [u32(seed)], explored: Size = 0
  labels[seed] = label
  while explored < reached.size {
    invariant every i in 0..explored { is_explored(labels, is_marked, steps, reached[i]) }

    cell = Int(reached[explored])
    for step in steps {
      invariant only_adds(label, old labels, labels, is_marked), labels[seed] == label
      invariant is_queue(reached, label, labels), explored < reached.size, reached[explored] == cell

      next = cell + step
      if is_marked.get(next) == true and labels[next] == 0 {
        labels[next] = label
        reached.push(u32(next))
      }
    }

    explored += 1
  }
}
