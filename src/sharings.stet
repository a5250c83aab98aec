// What a sharing is, for the claims about directing. None of this is built.
import ./building { Building }
import ./evacuation { Evacuation }
import ./older { People }
import ./overloads
import ./routes

// Whether this takes everyone who has a route to an open exit, along declared routes.
pub spec fn is_sharing(flow: Evacuation, site: Building, loads: [People], is_open: [Bool]) -> Bool {
  evacuation.accounts_for(flow, site, loads)
    and (every space, load in loads {
      flow.remaining[space]
        == if routes.leads_to(site, is_open, space, site.spaces.size) { 0 } else { load }
    })
    and every door, people in flow.through {
      evacuation.is_usable(site, is_open, door) or people == 0
    }
}

pub spec fn fits(flow: Evacuation, site: Building) -> Bool {
  flow.through.size == site.doors.size
    and every at, door in site.doors { not overloads.is_too_narrow(site, door, flow.through[at]) }
}

pub spec fn is_fitting_sharing(
  flow: Evacuation,
  site: Building,
  loads: [People],
  is_open: [Bool],
) -> Bool {
  is_sharing(flow, site, loads, is_open) and fits(flow, site)
}
