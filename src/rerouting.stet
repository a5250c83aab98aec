// Searches for the counts that keep every door within its range, and differ least from those that
// it starts with. That's a minimum-cost flow. lib/graph has one, but its counts stop at 2^32.
//
// Each door's count is first brought into its range, which leaves a surplus of people on one side
// of the door and a shortage on the other. Each round then moves surpluses to shortages by the
// cheapest paths, as many people at a time as a path has room for. So the work depends on the plan
// and not on the crowd.
import ./building { Building }
import ./older { People }
import ./sharings { Range }

pub type Proposal =
  // A count for each door, and the final prices, which show that no other counts change less.
  | counts(through: List<People>, prices: List<Int>)
  // Whether each space, and the outside, is in the smallest set that has the greatest shortfall.
  | trapped(List<Bool>)

// `ranges` and `start` have an item for each door. A door that can't be used may only carry 0.
pub fn propose(site: Building, ranges: [Range], start: [People]) -> Proposal {
  var search = Search.new(site, ranges, start)
  while search.surplus.any(people => people > 0) {
    depths = search.explore()

    // Whatever is in reach of a surplus then has the most leading out, and the least leading in.
    if not search.fill_shortages(depths) { return :trapped(depths.map(depth => depth is not none)) }
  }

  :counts(search.tallies.map(tally => tally.count), search.prices)
}

data Tally { count: People, range: Range, start: People }

// Moving someone forward through a door adds one to its count. Moving them back takes one off.
data Move { door: Size, from: Size, to: Size, is_forward: Bool }

fn Move.reversed(self) -> Move {
  Move { door: @door, from: @to, to: @from, is_forward: not @is_forward }
}

// Returns what each person moved adds to the change, and how many can be moved at that cost.
fn Tally.offer(self, is_forward: Bool) -> (Int, People) {
  Range { least, most } = @range
  if is_forward {
    if @count < @start { (-1, min(@start, most) - @count) } else { (1, most - @count) }
  } else {
    if @count > @start { (-1, @count - max(@start, least)) } else { (1, @count - least) }
  }
}

// `tallies` has an item for each door. The others have one for each space, and for the outside.
type Search {
  tallies: List<Tally>,
  moves_from: List<List<Move>>,
  surplus: List<Int>,  // A shortage is negative.
  prices: List<Int>,   // No move that has room costs less than the fall in price along it.
}

fn Search.new(site: Building, ranges: [Range], start: [People]) -> Search {
  places = site.outside() + 1
  var search = Search {
    tallies: [],
    moves_from: List.filled(places, List<Move>()),
    surplus: List.filled(places, 0),
    prices: List.filled(places, 0),
  }

  for at, door in site.doors {
    range = ranges[at]
    count = start[at].clamp(range.least, range.most)
    search.tallies.push(Tally { count, range, start: start[at] })
    search.surplus[door.from] += start[at] - count
    search.surplus[door.to] -= start[at] - count

    forward = Move { door: at, from: door.from, to: door.to, is_forward: true }
    search.moves_from[door.from].push(forward)
    search.moves_from[door.to].push(forward.reversed())
  }

  search
}

// What a move costs beyond the fall in price along it, which is never negative, if it has room.
fn Search.net_cost(self, move: Move) -> Int? {
  (cost, room) = @tallies[move.door].offer(move.is_forward)
  if room > 0 { cost - (@prices[move.from] - @prices[move.to]) } else { none }
}

// A path's net cost, and then its depth, which is how many moves it has.
type Distance = (Int, Int)

// The spaces that are waiting to be explored. Most are reached by a move that has no net cost, and
// those arrive in order, so they can skip the heap.
type Frontier {
  in_order: Deque<(Distance, Size)> = Deque(),
  others: Heap<(Distance, Size)> = Heap(),
}

fn Frontier.push(edit self, distance: Distance, space: Size, is_in_order: Bool) {
  if is_in_order {
    @in_order.push_back((distance, space))
  } else {
    @others.push((distance, space), (a, b) => a.0 < b.0)
  }
}

fn Frontier.pop_nearest(edit self) -> (Distance, Size)? {
  if @in_order.first() is some(next) and not (@others.peek() is some(other) and other.0 < next.0) {
    @in_order.pop_front()
  } else {
    @others.pop((a, b) => a.0 < b.0)
  }
}

// Finds the cheapest path from a surplus to each shortage, by Dijkstra's method, and raises the
// prices so that those paths have no net cost. Returns the depth of each space that it reached.
fn Search.explore(edit self) -> List<Int?> {
  var best = List<Distance?>.filled(@surplus.size, none), waiting = Frontier {}
  for space, people in @surplus {
    if people > 0 {
      best[space] = (0, 0)
      waiting.push((0, 0), space, is_in_order: true)
    }
  }

  var dearest = 0, shortages_left = @surplus.count(people => people < 0)
  while shortages_left > 0 and waiting.pop_nearest() is some(((cost, depth), space)) {
    if best[space] != (cost, depth) { continue }
    dearest = cost
    if @surplus[space] < 0 { shortages_left -= 1 }

    for move in @moves_from[space] {
      extra = @net_cost(move) else continue
      distance = (cost + extra, depth + 1)
      if best[move.to] is some(known) and known <= distance { continue }
      best[move.to] = distance
      waiting.push(distance, move.to, is_in_order: extra == 0)
    }
  }

  for space, distance in best {
    if distance is some((cost, _)) and cost < dearest { @prices[space] += dearest - cost }
  }

  best.map(distance => distance?.1)
}

// Moves people along the paths that `explore` found until none has room, as in Dinic's method.
// Returns whether anyone moved.
fn Search.fill_shortages(edit self, depths: [Int?]) -> Bool {
  var ruled_out = List<Size>.filled(depths.size, 0), has_moved = false
  for space, depth in depths {
    while depth is not none and @surplus[space] < 0 {
      path = @path_to(space, depths, edit ruled_out) else break
      @shift(path)
      has_moved = true
    }
  }

  has_moved
}

// Walks back from `goal` to a surplus, and returns the moves from last to first. `ruled_out` counts
// the ways into each space that are no more use in this round, so that none is tried twice.
fn Search.path_to(self, goal: Size, depths: [Int?], edit ruled_out: List<Size>) -> List<Move>? {
  var path = List<Move>(), space = goal
  while @surplus[space] <= 0 {
    if @moves_from[space].get(ruled_out[space]) is some(way_out) {
      move = way_out.reversed()
      if depths[move.from].map(depth => depth + 1) == depths[space] and @net_cost(move) == 0 {
        path.push(move)
        space = move.from
        continue
      }
    } else {
      space = (try path.pop()).to
    }

    ruled_out[space] += 1
  }

  path
}

// Moves as many people as the surplus, the shortage and each move between them allow.
fn Search.shift(edit self, path: [Move]) {
  (start, end) = (path[path.size - 1].from, path[0].to)
  var people = min(@surplus[start], -@surplus[end])
  for move in path {
    people = min(people, @tallies[move.door].offer(move.is_forward).1)
  }

  for move in path {
    @tallies[move.door].count += if move.is_forward { people } else { -people }
  }

  @surplus[start] -= people
  @surplus[end] += people
}
