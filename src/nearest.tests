import ./first_counts
import ./sketch { hall }

fn ranges_of(ends: [(Int, Int)]) -> List<Range> {
  ends.map(((least, most)) => Range { least, most })
}

// Starts from the first counts, which put 50 on each door.
fn nearest_within(ends: [(Int, Int)]) -> Nearest {
  start = first_counts.find(hall(), [150, 0, 0], [true; 5])
  find(hall(), [150, 0, 0], [true; 5], ranges_of(ends), start)
}

test "a door is brought up to its least from the way that changes fewest doors" {
  expect nearest_within([(0, 180), (0, 180), (0, 180), (70, 180), (0, 180)])
    == :found(Evacuation { through: [70, 50, 30, 70, 50], remaining: [0, 0, 0] })

  // Once that's down to its own least, the rest come from the longer one.
  expect nearest_within([(0, 180), (0, 180), (45, 180), (70, 180), (0, 180)])
    == :found(Evacuation { through: [70, 35, 45, 70, 35], remaining: [0, 0, 0] })
}

test "a space is trapped if more have to enter it than may leave" {
  expect nearest_within([(0, 180), (21, 180), (0, 180), (0, 180), (0, 20)])
    == :trapped([false, false, true, false])
}

test "the check refuses counts that don't fit, or that change more than they have to" {
  (ranges, start) = (ranges_of([(0, 180), (0, 180), (0, 180), (0, 180), (0, 20)]), [People(50); 5])
  prices = [1, 0, 2, 0]
  expect is_best(hall(), ranges, start, [50, 20, 80, 50, 20], prices)
  expect not is_best(hall(), ranges, start, [50, 21, 79, 50, 21], prices)
  expect not is_best(hall(), ranges, start, [51, 20, 79, 51, 20], prices)
  expect not is_best(hall(), ranges, start, [50, 19, 81, 50, 19], prices)
}

test "the check refuses a count that's below its least" {
  ranges = ranges_of([(0, 180), (0, 180), (0, 180), (51, 180), (0, 180)])
  expect not is_best(hall(), ranges, [50; 5], [50; 5], [0; 4])
}

test "the check refuses spaces that everyone could leave" {
  (start, passage) = ([People(50); 5], [false, false, true, false])
  expect is_trap(
    hall(),
    ranges_of([(0, 180), (21, 180), (0, 180), (0, 180), (0, 20)]),
    start,
    passage,
  )
  expect not is_trap(
    hall(),
    ranges_of([(0, 180), (20, 180), (0, 180), (0, 180), (0, 20)]),
    start,
    passage,
  )
  expect not is_trap(hall(), ranges_of([(0, 0); 5]), start, [false; 4])
}
