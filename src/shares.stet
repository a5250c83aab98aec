// Each door's exact share, which is what it would carry if every crowd along the way divided by
// width, in fractions of a person.
import ./building { Building }
import ./evacuation
import ./older { People }
import ./routes
import ./sharings { Range }

// A number of people, which is `part` over `whole`.
pub spec data Fraction { part: Int, whole: Int } where whole > 0

spec fn Fraction.plus(self, other: Fraction) -> Fraction {
  Fraction { part: @part * other.whole + other.part * @whole, whole: @whole * other.whole }
}

spec fn Fraction.times(self, part: Int, whole: Int) -> Fraction {
  require whole > 0

  Fraction { part: @part * part, whole: @whole * whole }
}

pub spec fn Fraction.is_at_least(self, people: Int) -> Bool { @part >= people * @whole }
pub spec fn Fraction.is_at_most(self, people: Int) -> Bool { @part <= people * @whole }

// The doors are in walking order, so all that lead into a space come before any that leave it.
pub spec fn exact(site: Building, loads: [People], is_open: [Bool], door: Size) -> Fraction {
  require door < site.doors.size and loads.size == site.spaces.size
  decreases (door, 1)

  if not evacuation.is_usable(site, is_open, door) { return Fraction { part: 0, whole: 1 } }
  space = site.doors[door].from
  gathered(site, loads, is_open, space, door)
    .times(site.doors[door].width.units, evacuation.width_to_leave(site, is_open, space))
}

// A space's own load, and the exact shares of the doors before `end` that lead into it.
spec fn gathered(
  site: Building,
  loads: [People],
  is_open: [Bool],
  space: Size,
  end: Size,
) -> Fraction {
  require space < loads.size and loads.size == site.spaces.size and end <= site.doors.size
  decreases (end, 0)

  if end == 0 { return Fraction { part: loads[space], whole: 1 } }
  earlier = gathered(site, loads, is_open, space, end - 1)
  if site.doors[end - 1].to != space { return earlier }
  earlier.plus(exact(site, loads, is_open, end - 1))
}

// Whether these are the share rounded down and up. One that's within a millionth of a whole number
// may be taken as that number.
pub spec fn Fraction.rounds_to(self, range: Range) -> Bool {
  not @is_at_least(range.least + 1)
    and not @is_at_most(range.most - 1)
    and (range.least * 1_000_000 - 1) * @whole <= @part * 1_000_000
    and @part * 1_000_000 <= (range.most * 1_000_000 + 1) * @whole
}

// Returns each door's exact share, rounded down and up.
pub fn rounded(site: Building, loads: [People], is_open: [Bool]) -> List<Range> {
  require loads.size == site.spaces.size and is_open.size == site.doors.size
  claim result.size == site.doors.size
  claim every door, range in result { exact(site, loads, is_open, door).rounds_to(range) }
  claim every door, range in result { evacuation.is_usable(site, is_open, door) or range.most == 0 }

  has_route = routes.spaces_leading_to(site, is_open, site.outside())
  var total_widths = List.filled(loads.size, i128(0))
  for at, door in site.doors {
    invariant every space, total in total_widths {
      total == range_list(0, at).sum(done => evacuation.width_at(site, is_open, space, done))
    }

    if is_open[at] and has_route[door.to] { total_widths[door.from] += door.width.units }
  }

  var gathering = loads.map(load => Estimate.of(load)), ranges = List<Range>()
  for at, door in site.doors {
    invariant gathering.size == loads.size
      and every space, crowd in gathering { crowd.holds(gathered(site, loads, is_open, space, at)) }

    invariant ranges.size == at
      and every done, range in ranges { exact(site, loads, is_open, done).rounds_to(range) }

    var share = Estimate.of(0)
    if is_open[at] and has_route[door.to] {
      (crowd, total) = (gathering[door.from], total_widths[door.from])
      share = crowd.times(door.width.units, total)
      proof product_holds(
        crowd,
        gathered(site, loads, is_open, door.from, at),
        door.width.units,
        total,
        share,
      )
    }

    spec exact_share = exact(site, loads, is_open, at)
    prove share.holds(exact_share)
    proof rounding_holds(share, exact_share)
    if door.to != site.outside() {
      crowd = gathering[door.to].plus(share)
      proof sum_holds(
        gathering[door.to],
        gathered(site, loads, is_open, door.to, at),
        share,
        exact_share,
        crowd,
      )
      gathering[door.to] = crowd
    }

    ranges.push(share.rounded())
  }

  ranges
}

// Exact fractions would grow longer with every space along a route, so a share is only narrowed
// down, to between two counts of these parts of a person. The largest crowd just fits in an i128.
const parts_per_person: i128 = 0x1_0000_0000_0000_0000

// Each door adds at most two parts to the gap, so it would take trillions to reach a millionth.
data Estimate { low: i128, high: i128 }
  where 0 <= low <= high and high - low <= parts_per_person / 1_000_000

spec fn Estimate.holds(self, share: Fraction) -> Bool {
  @low * share.whole <= share.part * parts_per_person <= @high * share.whole
}

fn Estimate.of(people: People) -> Estimate {
  Estimate { low: people * parts_per_person, high: people * parts_per_person }
}

fn Estimate.plus(self, other: Estimate) -> Estimate {
  Estimate { low: @low + other.low, high: @high + other.high }
}

fn Estimate.times(self, part: i128, whole: i128) -> Estimate {
  require 0 < part <= whole

  Estimate {
    low: @low.mul_div(part, whole, :floor) else never,
    high: @high.mul_div(part, whole, :ceiling) else never,
  }
}

// If a whole number is in the gap, the share may be exactly that, so it's taken to be.
fn Estimate.rounded(self) -> Range {
  Range {
    least: Int(@high / parts_per_person),
    most: Int((@low + (parts_per_person - 1)) / parts_per_person),
  }
}

proof fn sum_holds(a: Estimate, exact_a: Fraction, b: Estimate, exact_b: Fraction, sum: Estimate) {
  require a.holds(exact_a) and b.holds(exact_b)
  require sum.low == a.low + b.low and sum.high == a.high + b.high
  claim sum.holds(exact_a.plus(exact_b))
}

proof fn product_holds(
  crowd: Estimate,
  exact_crowd: Fraction,
  part: Int,
  whole: Int,
  share: Estimate,
) {
  require crowd.holds(exact_crowd) and part > 0 and whole > 0
  require share.low * whole <= crowd.low * part and crowd.high * part <= share.high * whole
  claim share.holds(exact_crowd.times(part, whole))

  prove crowd.low * exact_crowd.whole * part <= exact_crowd.part * parts_per_person * part
}

proof fn rounding_holds(share: Estimate, exact_share: Fraction) {
  require share.holds(exact_share)
  claim exact_share.rounds_to(share.rounded())
}
