// Shows that following parents by key agrees with following them by position, and with the ranks.

part of layouts

proof fn climbs_alike(items: [Item], parents: [Size?], steps: Int) {
  require are_parents(parents, items)
  decreases steps

  claim if items.all_distinct(item => item.key) {
    every i, item in items {
      reaches_top(items, item.key, steps) == nesting.reaches_top(parents, i, steps)
    }
  }

  if steps > 0 { climbs_alike(items, parents, steps - 1) }
}

// A box's rank is at least its depth, so that many steps are enough to find all that holds it.
proof fn ranks_show_nesting(items: [Item], parents: [Size?], ranks: [Ranks], steps: Int) {
  require are_parents(parents, items), nesting.describe(ranks, parents)
  require items.all_distinct(item => item.key)
  decreases steps

  claim every i, inner in ranks {
    if inner.rank <= steps { reaches_top(items, items[i].key, steps) }
  }

  claim every i, inner in ranks {
    every j, outer in ranks {
      if inner.rank <= steps {
        reaches(items, items[i].key, items[j].key, steps)
            == (outer.rank < inner.rank and inner.last_nested_rank <= outer.last_nested_rank)
          and reaches(items, items[i].key, items[j].key, steps)
            == (outer.rank < inner.rank <= outer.last_nested_rank)
      }
    }
  }

  if steps > 0 { ranks_show_nesting(items, parents, ranks, steps - 1) }
}
