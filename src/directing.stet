// Directs crowds that don't fit when they divide by width.
import ./bottlenecks { Bottleneck }
import ./building { Building }
import ./evacuation { Evacuation }
import ./nearest
import ./older { People }
import ./sharings { Range }

pub type Outcome = directed(Evacuation) | too_small(List<Bottleneck>)

// Returns the sharing that fits and changes least, or else the reasons that none fits.
pub fn find(site: Building, loads: [People], is_open: [Bool], by_width: Evacuation) -> Outcome {
  proved require sharings.is_sharing(by_width, site, loads, is_open)

  // **The directed counts are a sharing that fits,** and no other that fits changes less.
  claim if result is :directed(flow) {
    sharings.is_nearest(
      flow,
      by_width,
      other => sharings.is_fitting_sharing(other, site, loads, is_open),
    )
  }

  // Otherwise **no sharing fits,** and each bottleneck holds more people than its doors can take.
  claim if result is :too_small(found) {
    sharings.none_fits(site, loads, is_open)
      and found.size > 0
      and every bottleneck in found { bottleneck.is_real(site, loads, is_open) }
  }

  ranges = nearest.door_limits(site, is_open).map(most => Range { least: 0, most })
  match nearest.find(site, loads, is_open, ranges, by_width) {
    :found(flow) => :directed(flow)
    :trapped(is_trapped) => :too_small(bottlenecks.among(site, loads, is_open, is_trapped))
  }
}

// Whether any door carries more than its capacity.
pub fn is_needed(site: Building, flow: Evacuation) -> Bool {
  require flow.through.size == site.doors.size
  claim result != sharings.fits(flow, site)

  for at, door in site.doors {
    if flow.through[at] > site.capacity(door) { return true }
  }

  false
}
