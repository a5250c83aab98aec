// Finds which spaces lead to which.
import ./building { Building }

// Whether someone in `space` can walk to `goal`, using only the doors that are flagged.
pub spec fn leads_to(site: Building, may_use: [Bool], space: Int, goal: Int) -> Bool {
  decreases site.spaces.size - space

  space == goal or any at, door in site.doors {
    door.from == space and may_use.get(at) == true and leads_to(site, may_use, door.to, goal)
  }
}

// Returns a flag for each space, and one more for the outside.
pub fn spaces_leading_to(site: Building, may_use: [Bool], goal: Size) -> List<Bool> {
  require may_use.size == site.doors.size and goal <= site.outside()
  claim result.size == site.spaces.size + 1
  claim every space, flag in result { flag == leads_to(site, may_use, space, goal) }

  var leads = List.filled(site.spaces.size + 1, false)
  leads[goal] = true

  // Going backwards, the space beyond each door has been settled already.
  for at, door in reverse site.doors {
    invariant every space, flag in leads {
      flag
        == (space == goal or any done in at..site.doors.size {
          site.doors[done].from == space
            and may_use[done]
            and leads_to(site, may_use, site.doors[done].to, goal)
        })
    }

    if may_use[at] and leads[door.to] { leads[door.from] = true }
  }

  leads
}
