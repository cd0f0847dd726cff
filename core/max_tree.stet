// A list of numbers that can be searched for the first that's large enough, in about log n steps.

// Node n holds the larger of nodes 2n and 2n + 1, and the list starts at node `width`.
pub type MaxTree { width: Int, nodes: List<Int> }

// Every number starts as the smallest Int.
pub fn MaxTree.new(size: Size) -> MaxTree {
  var width = 1
  while width < size { width *= 2 }
  MaxTree { width, nodes: List.filled(2 * width, Int.min_value()) }
}

pub fn MaxTree.set(edit self, position: Int, number: Int) {
  var node = @width + position
  @nodes[node] = number
  while node > 1 {
    node /= 2
    @nodes[node] = max(@nodes[2 * node], @nodes[2 * node + 1])
  }
}

// Returns the first position from `start` on whose number is `at_least` or more.
pub fn MaxTree.find(self, start: Int, at_least: Int) -> Int? {
  if start >= @width { return none }
  var node = @width + start
  while @nodes[node] < at_least {
    while node % 2 == 1 { node /= 2 }
    if node == 0 { return none }
    node += 1
  }

  while node < @width { node = 2 * node + Int(@nodes[2 * node] < at_least) }
  node - @width
}
