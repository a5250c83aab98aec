// The order in which a building's spaces are listed, and emptied.
import graph { Graph }

// Returns each space's turn. The next is always the first in the plan that has nothing unlisted
// leading into it. The graph has the rooms, then the corridors, and no circular route.
pub fn turns(leads_into: Graph, room_count: Size) -> List<Size> {
  places = places_in_plan(leads_into, room_count)
  var waiting_for = List.filled(leads_into.node_count, 0)
  for space in leads_into.targets { waiting_for[space] += 1 }

  var ready = Heap<(Int, Int)>()
  for space, count in waiting_for {
    if count == 0 { ready.push((places[space], space), (a, b) => a < b) }
  }

  var turn_of = List<Size>.filled(leads_into.node_count, 0)
  for turn in 0..leads_into.node_count {
    (_, space) = ready.pop((a, b) => a < b) else panic("circular routes have been refused")
    turn_of[space] = turn
    for next in leads_into.successors(space) {
      waiting_for[next] -= 1
      if waiting_for[next] == 0 { ready.push((places[next], Int(next)), (a, b) => a < b) }
    }
  }

  turn_of
}

// A corridor takes the place of the first room that it leads to, and otherwise comes last. If they
// all came last, a room that's entered by a corridor would be held back behind every other room.
fn places_in_plan(leads_into: Graph, room_count: Size) -> List<Int> {
  // allow(slow-guard): It checks that each room is in the graph, which is one pass for each plan.
  first_room = leads_into.first_goal(List.filled_by(room_count, room => room))
  List.filled_by(leads_into.node_count, space => {
    if space < room_count { space } else { first_room[space] else room_count }
  })
}
