// What claims say of a list of positions, such as some of the doors of a building. None of this is
// built.

// Whether these are positions in a list of that size, in order and with none repeated.
pub spec fn is_in_order(positions: [Size], size: Int) -> Bool {
  every i, position in positions {
    position < size and every j in 0..i { positions[j] < position }
  }
}

pub proof fn sum_over_positions(positions: [Size], size: Size, f: fn(Int) -> Int) {
  require is_in_order(positions, size)
  decreases size
  claim positions.sum(at => f(at))
    == range_list(0, size).sum(at => if positions.has(at) { f(at) } else { 0 })

  if size == 0 { return }
  earlier = if positions.last() == size - 1 { positions[..positions.size - 1] } else { positions }
  sum_over_positions(earlier, size - 1, f)
  sum_same(
    range_list(0, size - 1),
    at => if earlier.has(at) { f(at) } else { 0 },
    at => if positions.has(at) { f(at) } else { 0 },
  )
}
