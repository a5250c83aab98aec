// The two files that an inspector writes: the factors of their code, and the plan of a building.
import json { Json }
import unicode

// An area or a width, in the units of the inspector's code.
pub type Measure = Decimal(6) where it > 0, "must be above 0"

// Names are printed as they are, so one with a line break could forge a line of the report.
type Line = Text
  where not it.chars.any(char => char.is_unsafe_to_print()),
    "can't have a line break, a control character or a text direction mark"

type VisibleLine = Line where not looks_blank(it), "can't be blank"

// Otherwise "Front " could be a second exit, and would look just like "Front" in the report.
pub type Name = VisibleLine where unicode.trim(it) == it, "can't begin or end with a space"

fn looks_blank(text: Str) -> Bool {
  text.chars.all(char => char.is_space() or unicode.is_default_ignorable(char))
}

pub data Code {
  area_per_person: Map<Text, Measure>,  // for each use of a room
  width_per_person: Measure,
  stair_width_per_person: Measure? = none,  // A plan with no stairs doesn't need it.
}

pub data Plan {
  rooms: List<Room>,
  corridors: List<Name> = [],  // People pass through these, but nobody starts there.
  doors: List<Door>,
}

pub data Room { name: Name, use: Name, area: Measure }

// A door is one step of a route. People only go through it in this direction.
pub data Door { name: Name, from: Name, to: Name, width: Measure, stair: Bool = false }

// A door that leads here is a final exit.
pub const outside = "outside"

pub Code is Json { null_is_none = false }
pub Plan is Json

// Both are read strictly, since a misspelled field that was skipped could leave people uncounted.
pub fn Code.read(source: [u8]) -> Code { json.decode_strict<Code>(source) }
pub fn Plan.read(source: [u8]) -> Plan { json.decode_strict<Plan>(source) }
