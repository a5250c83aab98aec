// One run of the new check, and how its verdicts compare with the older ones.
import ./bottlenecks { Bottleneck }
import ./building { Building }
import ./directing
import ./evacuation { Evacuation }
import ./first_counts
import ./older { People, Survey }
import ./overloads { Overload }
import ./positions
import ./rounding
import ./routes
import ./shares
import ./sharings

pub data Trial {
  closed: Size?,  // the exit that's unavailable, if any
  flow: Evacuation,
  overloads: List<Overload>,
  instead_of: List<People>?,      // each door's count by width, if people were directed
  bottlenecks: List<Bottleneck>,  // if directing was tried, and no sharing fits
}

pub fn Trial.run(
  site: Building,
  loads: [People],
  closed: Size? = none,
  may_direct: Bool = false,
) -> Trial {
  claim result.closed == closed and evacuation.accounts_for(result.flow, site, loads)

  // **Nobody leaves by an unavailable exit.**
  claim every door, people in result.flow.through { closed != door or people == 0 }

  // **Nobody is said to have no route while they have one** by the other doors.
  claim every space, load in loads {
    result.flow.remaining[space]
      == if routes.leads_to(site, open_doors(site, closed), space, site.spaces.size) {
        0
      } else {
        load
      }
  }

  // **Without the option, nobody is directed and no bottleneck is named.** Nor with it, if the
  // split by width fits.
  spec by_width = rounding.split_by_width(site, loads, open_doors(site, closed))
  claim if not may_direct or sharings.fits(by_width, site) {
    not result.is_directed() and result.bottlenecks.is_empty()
  }

  // **Directing never overloads a door,** and the counts that it replaces are those by width.
  claim if result.instead_of is some(counts) {
    sharings.fits(result.flow, site)
      and result.bottlenecks.is_empty()
      and counts == by_width.through
  }

  // **No sharing that fits changes less.**
  claim if result.is_directed() {
    sharings.is_nearest(
      result.flow,
      by_width,
      other => sharings.is_fitting_sharing(other, site, loads, open_doors(site, closed)),
    )
  }

  // **With the option, a door is overloaded only if no sharing fits.** Then a bottleneck is named.
  claim if may_direct and result.overloads.size > 0 {
    sharings.none_fits(site, loads, open_doors(site, closed)) and result.bottlenecks.size > 0
  }

  // **Each bottleneck holds more people than its doors can take.**
  claim every bottleneck in result.bottlenecks {
    bottleneck.is_real(site, loads, open_doors(site, closed))
  }

  // **Unless it's directed, the counts are the split by width.**
  claim result.is_directed() or result.flow == by_width

  // Where the first counts stand, **each crowd divides by width** between the doors that still lead
  // out.
  spec rounded = shares.rounded(site, loads, open_doors(site, closed))
  spec stands =
    rounding.may_stand(first_counts.find(site, loads, open_doors(site, closed)), site, rounded)
  claim result.is_directed() or not stands or every space in 0..loads.size {
    first_counts.splits_its_crowd(site, open_doors(site, closed), result.flow.through, space)
  }

  // **With no stairs, no door is skipped.** Nor is one if every door out of its space is a stair.
  claim result.is_directed() or not stands or every space in 0..loads.size {
    if first_counts.has_one_factor(site, space) {
      first_counts.skips_no_door(site, open_doors(site, closed), result.flow.through, space)
    }
  }

  // Directed or not, a crowd takes only doors that still lead out.
  claim every door, people in result.flow.through {
    evacuation.is_usable(site, open_doors(site, closed), door) or people == 0
  }

  // **Every overloaded door is found,** and no other, and each names the rooms feeding it.
  claim every at, door in site.doors {
    result.overloads.any(overload => overload.door == at)
      == site.is_over_capacity(door, result.flow.through[at])
  }

  claim every overload in result.overloads {
    overloads.names_feeders(overload, site, loads, overloads.doors_in_use(result.flow))
  }

  claim positions.is_in_order(result.overloads.map(overload => overload.door), site.doors.size)

  // **Rounding up fails a door only if no sharing fits** that gives every door its share, and only
  // if the first counts don't stand.
  claim every overload in result.overloads {
    rounding.is_too_narrow(site, site.doors[overload.door], rounded[overload.door])
      or (not stands
        and rounding.none_fits_with_shares(site, loads, open_doors(site, closed), rounded))
  }

  // Where they do, an overloaded door's crowd was too large for that space's doors together, or
  // else their factors differ and its portion was too large before any rounding up.
  claim not stands or every overload in result.overloads {
    evacuation.leaving(site, result.flow.through, site.doors[overload.door].from)
        > first_counts.room_to_leave(site, open_doors(site, closed), site.doors[overload.door].from)
      or (not first_counts.has_one_factor(site, site.doors[overload.door].from)
        and first_counts.has_too_large_a_portion(
          site,
          open_doors(site, closed),
          result.flow.through,
          site.doors[overload.door],
        ))
  }

  // **A door whose exact share is a whole person or more over its capacity never passes,** unless
  // people are directed.
  claim result.is_directed() or every at, door in site.doors {
    if shares.exact(site, loads, open_doors(site, closed), at)
        .is_at_least(site.capacity(door) + 1) {
      not result.passes() and result.overloads.any(overload => overload.door == at)
    }
  }

  // **A door whose exact share is within its capacity is never overloaded.**
  claim every at, door in site.doors {
    if shares.exact(site, loads, open_doors(site, closed), at).is_at_most(site.capacity(door)) {
      not result.overloads.any(overload => overload.door == at)
    }
  }

  // **A stair never passes for more people than the stair factor allows,** directed or not.
  claim every at, door in site.doors {
    if door.stair_factor is some(factor)
        and result.flow.through[at] * factor.units > door.width.units {
      not result.passes() and result.overloads.any(overload => overload.door == at)
    }
  }

  // **It passes exactly when** every door is wide enough, and every occupied room has a route.
  claim result.passes()
    == ((every at, door in site.doors { not site.is_over_capacity(door, result.flow.through[at]) })
      and every space, load in loads {
        load == 0 or routes.leads_to(site, open_doors(site, closed), space, site.spaces.size)
      })

  // So a pass never leaves anyone inside.
  claim if result.passes() {
    evacuation.entering(site, result.flow.through, site.spaces.size) == loads.sum()
  }

  is_open = open_doors(site, closed)
  var flow = rounding.split_by_width(site, loads, is_open), instead_of: List<People>? = none
  var too_small = List<Bottleneck>()
  if may_direct and directing.is_needed(site, flow) {
    match directing.find(site, loads, is_open, flow) {
      :directed(sharing) => instead_of = replace(edit flow, sharing).through
      :too_small(found) => too_small = found
    }
  }

  Trial {
    closed,
    overloads: overloads.find(site, loads, flow),
    flow,
    instead_of,
    bottlenecks: too_small,
  }
}

fn open_doors(site: Building, closed: Size?) -> List<Bool> {
  claim result.size == site.doors.size
  claim every door, is_open in result { is_open == (closed != door) }

  List.filled_by(site.doors.size, door => closed != door)
}

pub fn Trial.passes(self) -> Bool {
  @overloads.is_empty() and @flow.remaining.all(people => people == 0)
}

pub fn Trial.is_directed(self) -> Bool { @instead_of is not none }

// A door that nobody takes, such as one into a dead end, hasn't been shown to be wide enough.
pub type Verdict = wide_enough | overloaded | unused

// Returns the new verdict on each door.
pub fn Trial.verdicts(self) -> List<Verdict> {
  claim result.size == @flow.through.size
  claim every door, verdict in result {
    verdict
      == if @overloads.any(overload => overload.door == door) {
        Verdict.overloaded
      } else if @flow.through[door] == 0 {
        Verdict.unused
      } else {
        Verdict.wide_enough
      }
  }

  var verdicts =
    @flow.through.map(people => if people == 0 { Verdict.unused } else { Verdict.wide_enough })
  for overload in @overloads { verdicts[overload.door] = :overloaded }

  verdicts
}

pub type Difference = overlooked | cleared

pub table difference(older_passes: Bool, verdict: Verdict) -> Difference? {
  true  | :overloaded  => :overlooked
  false | :wide_enough => :cleared
  _     | _            => none
}

// Whether the older check passes a door that's overloaded in this trial.
pub spec fn Trial.shows_overlooked(self, survey: Survey, door: Int) -> Bool {
  survey.doors_pass.get(door) == true and @overloads.any(overload => overload.door == door)
}

// What the trials have found so far. The trials themselves aren't kept, since their lists of rooms
// can be far larger than the plan.
pub data Findings {
  failed: List<Size?>,               // the `closed` of each trial that failed
  directed: List<Size?>,             // the same, for each in which people were directed
  overlooked_in: List<List<Size?>>,  // the same, for each door that was overlooked
}

pub fn Findings.new(site: Building) -> Findings {
  Findings { failed: [], directed: [], overlooked_in: List.filled(site.doors.size, List<Size?>()) }
}

pub fn Findings.add(edit self, trial: Trial, survey: Survey) {
  claim @failed == if trial.passes() { old @failed } else { old @failed + [trial.closed] }
  claim @directed
    == if trial.is_directed() { old @directed + [trial.closed] } else { old @directed }
  claim @overlooked_in.size == (old @overlooked_in).size
  claim every door, closures in @overlooked_in {
    closures
      == if trial.shows_overlooked(survey, door) {
        (old @overlooked_in)[door] + [trial.closed]
      } else {
        (old @overlooked_in)[door]
      }
  }

  if not trial.passes() { @failed.push(trial.closed) }
  if trial.is_directed() { @directed.push(trial.closed) }
  for door, verdict in trial.verdicts() {
    if difference(survey.doors_pass[door], verdict) == :overlooked {
      @overlooked_in[door].push(trial.closed)
    }
  }
}
