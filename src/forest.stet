// Items in groups that can be joined, which is known as union-find.

// Each item leads to an earlier one of its group, or to itself if it's the first.
pub type Forest { leads: List<u32> }
  claim every item, lead in @leads { lead <= item }

pub spec fn Forest.size(self) -> Int { @leads.size }

// The first item of this one's group.
pub spec fn Forest.first(self, item: Int) -> Int { root(@leads, item) }

spec fn root(leads: [u32], item: Int) -> Int {
  decreases item
  claim result <= item, if item >= 0 { result >= 0 }
  claim if 0 <= item < leads.size { leads[result] >= result }

  if 0 <= item < leads.size and leads[item] < item { root(leads, leads[item]) } else { item }
}

pub spec fn Forest.keeps_joined(self, earlier: Forest) -> Bool {
  @size() == earlier.size() and every a in 0..@size() {
    every b in 0..@size() {
      if earlier.first(a) == earlier.first(b) { @first(a) == @first(b) }
    }
  }
}

pub fn Forest.new(size: Size) -> Forest {
  claim result.size() == size, every item in 0..size { result.first(item) == item }

  Forest { leads: List.filled_by(size, item => u32(item)) }
}

pub fn Forest.join(edit self, a: Int, b: Int) {
  spec first_a = (old self).first(a)
  spec first_b = (old self).first(b)
  claim @size() == (old self).size()
  claim every item in 0..@size() {
    was = (old self).first(item)
    @first(item) == if was == first_a or was == first_b { min(first_a, first_b) } else { was }
  }

  (one, other) = (@find_first(a), @find_first(b))
  proof redirect(@leads, max(one, other), u32(min(one, other)))
  @leads[max(one, other)] = u32(min(one, other))
}

// Follows the leads, and halves the way for next time.
fn Forest.find_first(edit self, item: Int) -> Int {
  claim 0 <= item < @size(), result == (old self).first(item)
  claim @size() == (old self).size(),
    every other in 0..@size() { @first(other) == (old self).first(other) }

  var at = item
  while @leads[at] < at {
    invariant at == item or 0 <= at < item < @leads.size
    invariant every other in 0..@leads.size { root(@leads, other) == root(old @leads, other) }

    lead = Int(@leads[at])
    proof redirect(@leads, at, @leads[lead])
    @leads[at] = @leads[lead]
    at = lead
  }

  at
}

// Changing a lead moves a whole group, or else nothing.
proof fn redirect(leads: [u32], at: Int, to: u32) {
  require to <= at < leads.size, root(leads, at) == at or root(leads, at) == root(leads, to)
  require to < at or leads[at] == at
  claim every item in 0..leads.size {
    root(leads.with_item_at(at, to), item)
      == if root(leads, item) == root(leads, at) { root(leads, to) } else { root(leads, item) }
  }
}

// Two items have the same label exactly if they're in one group.
pub spec fn Forest.is_labeled_by(self, labels: [u32]) -> Bool {
  every a in 0..labels.size {
    every b in 0..labels.size { (labels[a] == labels[b]) == (@first(a) == @first(b)) }
  }
}

// The labels begin with 1, and are all the numbers up to `count`.
pub spec fn counts_up_to(labels: [u32], count: Int) -> Bool {
  (labels.size == 0 or labels[0] == 1)
    and (every label in labels { 1 <= label <= count })
    and every number in 1..count + 1 {
      any label in labels { label == number }
    }
}

// Numbers the groups, and returns each item's number and how many there are.
pub fn Forest.into_labels(take self) -> (List<u32>, u32) {
  claim result.0.size == (old self).size(), (old self).is_labeled_by(result.0)
  claim counts_up_to(result.0, result.1)

  // Labels take the place of leads, and an item's lead has its label by the time that it's needed.
  spec groups = self
  var labels = take @leads, count: u32 = 0
  for item in 0..labels.size {
    invariant groups.is_labeled_by(labels[..item]) and counts_up_to(labels[..item], count)

    if labels[item] == item { count += 1 }
    labels[item] = if labels[item] == item { count } else { labels[labels[item]] }
  }

  (labels, count)
}
