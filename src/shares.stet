// Each door's exact share, which is what it would carry if every crowd along the way divided by
// width, in fractions of a person.
import ./building { Building }
import ./evacuation
import ./older { People }

// A number of people, which is `part` over `whole`.
pub spec data Fraction { part: Int, whole: Int } where whole > 0

spec fn Fraction.plus(self, other: Fraction) -> Fraction {
  Fraction { part: @part * other.whole + other.part * @whole, whole: @whole * other.whole }
}

spec fn Fraction.times(self, part: Int, whole: Int) -> Fraction {
  require whole > 0

  Fraction { part: @part * part, whole: @whole * whole }
}

pub spec fn Fraction.is_at_least(self, people: Int) -> Bool { @part >= people * @whole }
pub spec fn Fraction.is_at_most(self, people: Int) -> Bool { @part <= people * @whole }

// The doors are in walking order, so all that lead into a space come before any that leave it.
pub spec fn exact(site: Building, loads: [People], is_open: [Bool], door: Size) -> Fraction {
  require door < site.doors.size and loads.size == site.spaces.size
  decreases (door, 1)

  if not evacuation.is_usable(site, is_open, door) { return Fraction { part: 0, whole: 1 } }
  space = site.doors[door].from
  gathered(site, loads, is_open, space, door)
    .times(site.doors[door].width.units, evacuation.width_to_leave(site, is_open, space))
}

// A space's own load, and the exact shares of the doors before `end` that lead into it.
spec fn gathered(
  site: Building,
  loads: [People],
  is_open: [Bool],
  space: Size,
  end: Size,
) -> Fraction {
  require space < loads.size and loads.size == site.spaces.size and end <= site.doors.size
  decreases (end, 0)

  if end == 0 { return Fraction { part: loads[space], whole: 1 } }
  earlier = gathered(site, loads, is_open, space, end - 1)
  if site.doors[end - 1].to != space { return earlier }
  earlier.plus(exact(site, loads, is_open, end - 1))
}
