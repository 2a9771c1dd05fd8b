// What holds while the sheets are put in order, and why that keeps each box above what it covers.

part of stacking

// The order has no sheet twice, and each comes after all that it rests on.
spec fn has_bases_first(order: [Size], all: [Sheet]) -> Bool {
  (every id in order { id < all.size })
    and order.all_distinct(id => id)
    and (every id in order {
      every lower, sheet in all {
        if all[id].must_rest_on(sheet) { order.has(lower) }
      }
    })
    and every i, upper in order {
      every j, lower in order {
        if all[upper].must_rest_on(all[lower]) { j < i }
      }
    }
}

spec fn is_drawing_order(order: [Size], all: [Sheet]) -> Bool {
  has_bases_first(order, all) and every id in 0..all.size { order.has(id) }
}

// Only sheets before `end` are drawn or wait, and none waits for a sheet that has been drawn.
spec fn is_partly_ordered(
  all: [Sheet],
  order: Set<Size>,
  waiting_for: Map<Size, List<Size>>,
  end: Int,
) -> Bool {
  has_bases_first(order.keys(), all)
    and (every id in order { not waiting_for.has(id) })
    and every _, waiting in waiting_for {
      every id in waiting { id < end }
    }
}

// Each sheet before `end` that another could rest on has been drawn, or is known to be held back.
spec fn are_drawn_or_held(all: [Sheet], order: Set<Size>, held: [Size], end: Int) -> Bool {
  (every id in held { id < all.size }) and every id, sheet in all {
    if id < end and sheet.is_in_new_layout() { order.has(id) or held.has(id) }
  }
}

// The set has every sheet that must rest on this one.
spec fn has_dependents(ids: BitSet, lower: Sheet, all: [Sheet]) -> Bool {
  every id, sheet in all {
    if sheet.must_rest_on(lower) { ids.has(id) }
  }
}

spec fn have_dependents(bonded: [BitSet], all: [Sheet]) -> Bool {
  bonded.size == all.size and every id, sheet in all { has_dependents(bonded[id], sheet, all) }
}

// Of these sheets, all that rest on a carried one are carried too.
spec fn is_closed(carried: Set<Size>, ids: [Size], all: [Sheet]) -> Bool {
  every upper in ids {
    every lower in carried {
      if upper < all.size and lower < all.size and all[upper].must_rest_on(all[lower]) {
        carried.has(upper)
      }
    }
  }
}

spec fn are_raised(layers: [Size], all: [Sheet]) -> Bool {
  layers.size == all.size and every i, upper in all {
    every j, lower in all {
      if upper.must_rest_on(lower) { layers[j] <= layers[i] }
    }
  }
}

spec fn share_lifts(is_lifted: [Bool], all: [Sheet]) -> Bool {
  is_lifted.size == all.size and every i, upper in all {
    every j, lower in all {
      if upper.must_rest_on(lower) and is_lifted[j] { is_lifted[i] }
    }
  }
}

// The lifted boxes are above the rest, and otherwise the boxes are stacked in this order.
spec fn follow_order(
  found: Map<Text, Height>,
  all: [Sheet],
  order: [Size],
  is_lifted: [Bool],
) -> Bool {
  is_lifted.size == all.size
    and (every id in order { id < all.size })
    and (every key, _ in found { order.any(id => not all[id].is_lid() and all[id].key == key) })
    and (every id in order {
      all[id].is_lid() or found.get(all[id].key)?.is_lifted == is_lifted[id]
    })
    and every i, upper in order {
      every j, lower in order {
        if not all[upper].is_lid()
            and not all[lower].is_lid()
            and (if is_lifted[lower] == is_lifted[upper] { j < i } else { is_lifted[upper] }) {
          found.get(all[upper].key) is some(own)
            and found.get(all[lower].key) is some(theirs)
            and own.level > theirs.level
        }
      }
    }
}

proof fn sheets_stack(
  found: Map<Text, Height>,
  changes: Map<Text, Change>,
  early: Set<Text>,
  all: [Sheet],
  order: [Size],
  is_lifted: [Bool],
) {
  require is_sound(changes, :after), sheets.are_listed(all, changes, early)
  require is_drawing_order(order, all), share_lifts(is_lifted, all)
  require follow_order(found, all, order, is_lifted)

  claim are_stacked(found, changes)
  claim are_covered(found, changes)
  claim are_covered_early(found, changes, early)

  prove every upper in all {
    every lower in all {
      if not upper.is_lid() and not lower.is_lid() and upper.must_rest_on(lower) {
        is_stacked_on(found, upper.key, lower.key)
      }
    }
  }

  prove every upper in all {
    every lid in all {
      every lower in all {
        if not upper.is_lid()
            and lid.is_lid()
            and upper.must_rest_on(lid)
            and lid.must_rest_on(lower) {
          is_stacked_on(found, upper.key, lower.key)
        }
      }
    }
  }
}
