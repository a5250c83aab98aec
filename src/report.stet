// The sections of the printed report.
import unicode
import ./building { Building }
import ./inputs { Measure }
import ./older { People }

fn plain(measure: Measure) -> Text { measure.text().without_trailing_zeros() }

pub fn room_loads(site: Building, loads: [People]) -> Text {
  var rows: List<List<Text>> = [["Room", "Use", "Area", "People"]]
  for at, space in site.spaces {
    room = space.room else continue
    rows.push([space.name, room.use, plain(room.area), "{loads[at]}"])
  }

  rows.push(["Total", "", "", "{loads.sum()}"])
  "Room loads\n" + unicode.format_table(rows, [:left, :left, :right, :right])
}
