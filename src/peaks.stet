// A list of lengths, in which the first that's long enough is found in logarithmic time.

pub type Peaks {
  // The second half has the lengths, padded with `unset`. Each node n before that has the greater
  // of nodes 2n and 2n + 1, so node 1 has the greatest of all.
  nodes: List<Duration> = [unset, unset],
}

const unset = -1us

pub fn Peaks.new() -> Peaks { Peaks {} }

// Replaces the lengths from a position on, and makes the list longer if need be.
pub fn Peaks.set(edit self, from: Size, lengths: [Duration]) {
  while @nodes.size / 2 < from + lengths.size {
    earlier = replace(edit @nodes, List.filled(2 * @nodes.size, unset))
    overwrite(edit @nodes, 0, earlier[earlier.size / 2..])
  }

  overwrite(edit @nodes, from, lengths)
}

fn overwrite(edit nodes: [Duration], from: Size, lengths: [Duration]) {
  var first = nodes.size / 2 + from
  var last = first + lengths.size - 1
  for i, length in lengths { nodes[first + i] = length }
  while first > 1 {
    first /= 2
    last /= 2
    for n in first..=last { nodes[n] = max(nodes[2 * n], nodes[2 * n + 1]) }
  }
}

pub fn Peaks.has_at_least(self, least: Duration) -> Bool { @nodes[1] >= least }

// Returns the first position, from `from` on, whose length is at least `least`.
pub fn Peaks.first_at_least(self, from: Size, least: Duration) -> Size? {
  require least >= 0s

  leaves = @nodes.size / 2
  if from >= leaves { return none }
  var node = leaves + from
  while @nodes[node] < least {
    // Go on to the largest subtree that begins just after this one.
    while node % 2 == 1 { node /= 2 }
    if node == 0 { return none }
    node += 1
  }

  while node < leaves {
    node = if @nodes[2 * node] >= least { 2 * node } else { 2 * node + 1 }
  }

  node - leaves
}
