// Keeps detours on screen. A box's window is its outermost carrier. Staying within its own parent
// isn't enough, since it may stick out of that, or that may reach beyond the window.

import ./geometry { Rect }
import ./routes { Bend }
import ./travelers { Traveler, follow_carriers, is_inside }

// The window covers both of its places. The load covers the straight moves of a box and all that it
// carries, leaving out those that don't start and end within the window.
pub data Fence { window: Rect, load: Rect }

// Only a sidestep goes outside what the straight move covers.
pub fn Fence.allows(self, bend: Bend) -> Bool {
  :sidestep(x, y) = bend else return true
  @load.shifted(x, y) is some(stepped) and @window.contains(stepped)
}

// Returns each traveler's fence, or none if it has no window or no load.
pub fn list(all: [Traveler]) -> List<Fence?> {
  proved require follow_carriers(all)

  claim never panics
  claim result.size == all.size

  var windows = List.filled_by(all.size, id => Size(id))
  var fences = List<Fence?>.filled(all.size, none)
  for id, each in all {
    carrier = each.carrier else continue
    windows[id] = windows[carrier.id]
    window = all[windows[id]].straight
    if is_inside(each.straight, window) {
      fences[id] = Fence { window: window.hull, load: each.straight.hull }
    }
  }

  for id, each in reverse all {
    if fences[id] is some(own) and each.carrier is some(carrier) and carrier.id != windows[id] {
      load = own.load.hull(fences[carrier.id]?.load else own.load)
      fences[carrier.id] = Fence { ..own, load }
    }
  }

  fences
}
