test "it finds what a search from the start would" (changes: List<(u8, u8)>, at_least: u8) {
  size = each(1, 2, 5, 8, 13)
  var tree = MaxTree.new(size), numbers = List.filled(size, Int.min_value())
  for (position, number) in changes {
    tree.set(Int(position) % size, number)
    numbers[Int(position) % size] = number
  }

  for start in 0..=size {
    found = numbers[start..].find_where(number => number >= at_least)
    expect tree.find(start, at_least) == found.map(offset => start + offset)
  }
}
