import json

fn plan_with_room(fields: Str) -> Plan { Plan.read(`{"doors": [], "rooms": [{` + fields + "}]}") }

test "a code's factors are read exactly" {
  code = Code.read(`{"area_per_person": {"office": 9.3}, "width_per_person": 0.00381}`)
  expect code.area_per_person.get("office") == 9.3 and code.width_per_person == 0.00381
}

test "a plan needs no corridors" {
  expect plan_with_room(`"name": "Café", "use": "dining", "area": 12.5`)
    == Plan { rooms: [Room { name: "Café", use: "dining", area: 12.5 }], doors: [] }
}

test "a measure has to be above 0, and is never rounded" {
  area = each("0", "-1", "1.0000001", "1e30", "null")
  expect plan_with_room(`"name": "A", "use": "office", "area": ` + area) fails json.Error {
    path: "rooms[0].area",
    ..,
  }
}

test "a name is one line that isn't blank" {
  name = each(`""`, `" "`, `"A\nB"`, `"A\u001b[2J"`, `"A\u202e"`)
  expect plan_with_room(`"use": "office", "area": 1, "name": ` + name) fails json.Error {
    path: "rooms[0].name",
    ..,
  }
}

test "a name of invisible characters is blank" {
  expect refusal_of(each("\u{200b}", "\u{feff}", "\u{3164}", "\u{ad} \u{2060}")) == "can't be blank"
}

test "a name may have the invisible characters that its spelling needs" {
  name = each("کتاب\u{200c}خانه", "👩\u{200d}🔬")
  expect plan_with_room(`"use": "office", "area": 1, "name": ` + json.quote(name)).rooms[0].name
    == name
}

fn refusal_of(name: Str) -> Text {
  _ = plan_with_room(`"use": "office", "area": 1, "name": ` + json.quote(name)) catch e {
    return "{e.reason}"
  }

  "accepted"
}

const has_hidden_mark = "can't have a line break, a control character or a text direction mark"

test "a Hebrew name with a direction mark is refused for that mark" {
  expect refusal_of("חדר\u{200f} 1") == has_hidden_mark
}

test "any character in a name is accepted, or refused for what it is" {
  for code in u32(0)..=0xffff {
    char = Char.of(code) else continue
    is_control = unicode.category(char) is :control | :line_separator | :paragraph_separator
    sets_direction = code is 0x61c | 0x200e | 0x200f | 0x202a..=0x202e | 0x2066..=0x2069
    expected = if is_control or sets_direction { has_hidden_mark } else { "accepted" }
    expect (code, refusal_of("A{char}B")) == (code, "{expected}")
  }
}

const has_end_space = "can't begin or end with a space"

// Unicode's White_Space, apart from the control characters and line breaks.
fn is_listed_space(code: u32) -> Bool {
  code is 0x20 | 0xa0 | 0x1680 | 0x2000..=0x200a | 0x202f | 0x205f | 0x3000
}

test "only a space is refused for being at either end of a name" {
  for code in u32(0)..=0xffff {
    char = Char.of(code) else continue
    expected = if is_listed_space(code) { "{has_end_space}" } else { refusal_of("A{char}B") }
    expect (code, refusal_of("{char}A"), refusal_of("A{char}")) == (code, expected, expected)
  }
}

test "a space at the end doesn't hide another reason to refuse a name" {
  expect refusal_of(each(" ", "  ", "\u{a0}", " \u{200b} ")) == "can't be blank"
  expect refusal_of(each("A\t", "\nA", " A\u{200f}B ", "\t")) == has_hidden_mark
}

test "a use in the code may have a space at its end" {
  code = Code.read(`{"area_per_person": {"office ": 9}, "width_per_person": 5}`)
  expect code.area_per_person.keys() == ["office "]
}

test "a missing, unknown or repeated field is refused" {
  fields = each(
    `"name": "A", "area": 1`,
    `"name": "A", "use": "office", "area": 1, "seats": 9`,
    `"name": "A", "use": "office", "area": 1, "area": 2`,
  )
  expect plan_with_room(fields) fails json.Error { .. }
}

fn code_with_stair_factor(factor: Str) -> Code {
  Code.read(
    `{"area_per_person": {}, "width_per_person": 5, "stair_width_per_person": ` + factor + "}"
  )
}

test "the stair factor is under the same rules as the others" {
  expect code_with_stair_factor("7.600001").stair_width_per_person == 7.600001

  factor = each("0", "-1", "1.0000001", "1e30", "null", `7, "stair_width_per_person": 8`)
  expect code_with_stair_factor(factor) fails json.Error { .. }
}

fn door_with(fields: Str) -> Door {
  door = `{"name": "D", "from": "A", "to": "B", "width": 1` + fields + "}"
  Plan.read(`{"rooms": [], "doors": [` + door + "]}").doors[0]
}

test "a door is a stair only if it says true" {
  expect door_with(`, "stair": true`).stair
  expect not door_with("").stair and door_with(`, "stair": false`) == door_with("")
  expect door_with(`, "stair": ` + each("null", "1", `"true"`)) fails json.Error {
    path: "doors[0].stair",
    ..,
  }
}

test "a use can't have two factors" {
  expect Code.read(
    `{"area_per_person": {"office": 9, "office": 90}, "width_per_person": 5}`
  ) fails json.Error { .. }
}
