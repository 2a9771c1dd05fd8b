// Shows that following parents by key agrees with following them by position, and with the levels.

part of layouts

proof fn climbs_alike(items: [Item], parents: [Size?], steps: Int) {
  require are_parents(parents, items)
  decreases steps

  claim if items.all_distinct(item => item.key) {
    every i, item in items {
      reaches_top(items, item.key, steps) == nesting.reaches_top(parents, i, steps)
    }
  }

  if steps > 0 { climbs_alike(items, parents, steps - 1) }
}

// A box's level is at least its depth, so that many steps are enough to find all that holds it.
proof fn levels_show_nesting(items: [Item], parents: [Size?], levels: [Levels], steps: Int) {
  require are_parents(parents, items), nesting.describe(levels, parents)
  require items.all_distinct(item => item.key)
  decreases steps

  claim every i, inner in levels {
    if inner.level <= steps { reaches_top(items, items[i].key, steps) }
  }

  claim every i, inner in levels {
    every j, outer in levels {
      if inner.level <= steps {
        reaches(items, items[i].key, items[j].key, steps)
            == (outer.level < inner.level and inner.last_nested_level <= outer.last_nested_level)
          and reaches(items, items[i].key, items[j].key, steps)
            == (outer.level < inner.level <= outer.last_nested_level)
      }
    }
  }

  if steps > 0 { levels_show_nesting(items, parents, levels, steps - 1) }
}
