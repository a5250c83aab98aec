// Short ways to write a building in a test.
import ./building { Building }
import ./inputs { Code, Measure, Plan }

// In this code, a room's area is its load and a door's width is its capacity.
pub fn unit_code() -> Code {
  Code { area_per_person: Map.of_pairs([("any", 1.0)]), width_per_person: 1 }
}

pub fn measure(whole: Int) -> Measure { Measure.units(whole * 1_000_000) }

// A space is a name and a load, and is a corridor if that's 0. A door is where it leads from, where
// it leads to and a width, and is named as in "A>B".
pub fn plan(spaces: [(Str, Int)], doors: [(Str, Str, Int)]) -> Plan {
  var drawn = Plan { rooms: [], doors: [] }
  for (name, load) in spaces {
    if load == 0 {
      drawn.corridors.push(name)
    } else {
      drawn.rooms.push(inputs.Room { name, use: "any", area: measure(load) })
    }
  }

  for (from, to, width) in doors {
    drawn.doors.push(inputs.Door { name: "{from}>{to}", from, to, width: measure(width) })
  }

  drawn
}

pub fn build(spaces: [(Str, Int)], doors: [(Str, Str, Int)]) -> Building {
  Building.new(plan(spaces, doors), unit_code())
}

// The doors are Hall>Lobby, Hall>Passage, Hall>outside, Lobby>outside and Passage>outside.
pub fn hall() -> Building {
  build(
    [("Hall", 150), ("Lobby", 0), ("Passage", 0)],
    [
      ("Hall", "Lobby", 180),
      ("Hall", "Passage", 180),
      ("Hall", "outside", 180),
      ("Lobby", "outside", 180),
      ("Passage", "outside", 20),
    ],
  )
}
