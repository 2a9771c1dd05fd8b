// Keeps detours where they can be seen. Staying within its own parent isn't enough for a box, since
// it may stick out of that, or that may reach beyond what clips it.
//
// A box's window is its outermost carrier. Its panes are the boxes that stand still and that it's
// nested in, in both layouts. Each of those holds it in only if it starts and ends there.

import ./geometry { Rect }
import ./routes { Bend }
import ./travelers { Traveler, follow_carriers, is_inside }

// The sidesteps that a box may take.
pub data Room { min_x: Int, max_x: Int, min_y: Int, max_y: Int }

const unlimited = Room {
  min_x: Int.min_value(),
  max_x: Int.max_value(),
  min_y: Int.min_value(),
  max_y: Int.max_value(),
}

fn Room.between(inner: Rect, outer: Rect) -> Room {
  Room {
    min_x: outer.left - inner.left,
    max_x: outer.right - inner.right,
    min_y: outer.top - inner.top,
    max_y: outer.bottom - inner.bottom,
  }
}

fn Room.narrowed(self, other: Room) -> Room {
  Room {
    min_x: max(@min_x, other.min_x),
    max_x: min(@max_x, other.max_x),
    min_y: max(@min_y, other.min_y),
    max_y: min(@max_y, other.max_y),
  }
}

// Only a sidestep goes outside what the straight move covers.
pub fn Room.allows(self, bend: Bend) -> Bool {
  :sidestep(x, y) = bend else return true
  @min_x <= x <= @max_x and @min_y <= y <= @max_y
}

// The room that a box has, along with all that it carries.
pub data Fence { in_window: Room = unlimited, in_panes: Room }

pub fn Fence.allows(self, bend: Bend) -> Bool { @in_window.allows(bend) and @in_panes.allows(bend) }

// Returns each traveler's fence.
pub fn list(all: [Traveler]) -> List<Fence> {
  proved require follow_carriers(all)

  claim never panics
  claim are_fences(result, all)

  // A box's carriers may leave out one of its panes, if the nesting around it changes.
  panes = all.filter(each => not each.moves() and each.change.is_container())
  var fences = all.map(each => Fence { in_panes: room_in_panes(each, panes) })
  var windows = List.filled_by(all.size, id => Size(id))
  for id, each in all {
    carrier = each.carrier else continue
    windows[id] = windows[carrier.id]
    window = all[windows[id]].straight
    if is_inside(each.straight, window) {
      fences[id].in_window = Room.between(each.straight.hull, window.hull)
    }
  }

  for id, each in reverse all {
    invariant mind_panes(fences, all) and mind_loads(fences, all, id)

    carrier = each.carrier else continue
    own = fences[id]
    edit outer = fences[carrier.id]
    outer.in_panes = outer.in_panes.narrowed(own.in_panes)

    // A window that steps aside takes its walls along.
    if carrier.id != windows[id] { outer.in_window = outer.in_window.narrowed(own.in_window) }
  }

  fences
}

fn room_in_panes(own: Traveler, panes: [Traveler]) -> Room {
  claim every pane in panes { result.minds(own, pane) }

  // A box that stands still needs no room, as nothing that carries it bends.
  if not own.moves() { return unlimited }
  var room = unlimited
  for pane in panes {
    if is_inside(own.straight, pane.straight) and pane.change.always_holds(own.change) {
      room = room.narrowed(Room.between(own.straight.hull, pane.straight.from))
    }
  }

  room
}

pub spec fn are_fences(fences: [Fence], all: [Traveler]) -> Bool {
  mind_panes(fences, all) and mind_loads(fences, all, 0)
}

spec fn mind_panes(fences: [Fence], all: [Traveler]) -> Bool {
  fences.size == all.size and every id, own in all {
    every pane in all { fences[id].in_panes.minds(own, pane) }
  }
}

// From `start` on, each box has at least as much room in its panes as its carrier has.
spec fn mind_loads(fences: [Fence], all: [Traveler], start: Int) -> Bool {
  fences.size == all.size and every id, own in all {
    if id >= start and own.carrier is some(carrier) {
      carrier.id < all.size and fences[carrier.id].in_panes.is_within(fences[id].in_panes)
    }
  }
}

spec fn Room.minds(self, own: Traveler, pane: Traveler) -> Bool {
  if own.moves()
      and not pane.moves()
      and is_inside(own.straight, pane.straight)
      and pane.change.always_holds(own.change) {
    @is_within(Room.between(own.straight.hull, pane.straight.from))
  }
}

spec fn Room.is_within(self, other: Room) -> Bool { @narrowed(other) == self }
