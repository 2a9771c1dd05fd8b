// What holds while the planner works, and why it always finds a place for each box.

part of planner

const max_score: Score = 2 * Score(max_boxes) * max_boxes

spec fn are_travelers(all: [Traveler]) -> Bool {
  follow_carriers(all) and every each in all { each.is_straight() }
}

spec fn are_scores(scores: [Score], all: [Traveler]) -> Bool {
  scores.size == all.size
    and all.size <= max_boxes
    and every score in scores { 0 <= score <= max_score }
}

// Up to this row and column, a score has been added to once in each row, and all through its own.
spec fn are_counted(scores: [Score], row: Int, column: Int) -> Bool {
  every id, score in scores {
    0
      <= score
      <= max_boxes * (
        row + Int(id < column) + if id < row { max_boxes } else if id == row { column } else { 0 }
      )
  }
}

spec fn has_carriers_first(order: [Size], all: [Traveler]) -> Bool {
  (every id in order { id < all.size }) and every j in 0..order.size {
    every i in 0..j {
      order[i] != order[j] and all[order[i]].carrier?.id != order[j]
    }
  }
}

spec fn keep_apart(all: [Traveler], choices: [Choice]) -> Bool {
  choices.size == all.size
    and (every id, choice in choices { choice.route(all[id].change) is not none })
    and every i, a in all {
      every j, b in all {
        i == j or are_safe_pair(a.change, choices[i], b.change, choices[j])
      }
    }
}

spec fn keep_to_panes(all: [Traveler], choices: [Choice]) -> Bool {
  choices.size == all.size and every id, own in all {
    every pane in all { choices[id].keeps_to(own.change, pane.change) }
  }
}

spec fn stay_lifted(all: [Traveler], choices: [Choice]) -> Bool {
  choices.size == all.size and every id, own in all { choices[id].layer >= own.lowest_layer() }
}

// Each box that has been placed has room in its panes for its bend.
spec fn are_fenced(placed: [(Course, Route)?], limits: [Fence]) -> Bool {
  placed.size == limits.size and every id, each in placed {
    if each is some((course, _)) { limits[id].in_panes.allows(course.bend) }
  }
}

// The layers hold just the boxes that have been placed, which include all that stand still.
spec fn are_placed(all: [Traveler], placed: [(Course, Route)?], layers: [List<Occupant>]) -> Bool {
  layers.size >= 2
    and placed.size == all.size
    and (every id, each in placed {
      (all[id].moves() or each?.0 == Course.lowest(all[id]))
        and if each is some((course, route)) {
          all[id].straight.bent(course.bend) == route
            and all[id].lowest_layer() <= course.layer < layers.size
            and layers[course.layer].any(occupant => occupant.id == id)
        }
    })
    and every layer in layers {
      every occupant in layer {
        occupant.id < placed.size and placed[occupant.id]?.1 == occupant.route
      }
    }
}

// The schedule knows of every two boxes on a layer that could collide, and of no box that's
// unplaced.
spec fn are_linked(all: [Traveler], placed: [(Course, Route)?], schedule: Schedule) -> Bool {
  placed.size == all.size
    and (every id, each in placed { each is not none or schedule.links_of(id) == [] })
    and every i, a in placed {
      every j, b in placed {
        if i != j
            and a is some(own)
            and b is some(theirs)
            and own.0.layer == theirs.0.layer
            and all[i].moves()
            and all[i].change.must_avoid(all[j].change) {
          has_link(schedule.links_of(i), own.1, j, theirs.1)
            or has_link(schedule.links_of(j), theirs.1, i, own.1)
        }
      }
    }
}

spec fn has_link(links: [Link], route: Route, other: Size, theirs: Route) -> Bool {
  orders = route.safe_orders(theirs)
  orders == any_order or links.has(Link { other, orders })
}

spec fn Planner.is_minded(self, id: Size, route: Route, other: Occupant, links: [Link]) -> Bool {
  @all.get(id) is some(a)
    and @all.get(other.id) is some(b)
    and (not a.change.must_avoid(b.change) or has_link(links, route, other.id, other.route))
}

// These are the boxes that are still to be placed, in an order that will do.
spec fn Planner.has_yet_to_place(self, order: [Size]) -> Bool {
  has_carriers_first(order, @all) and every id, each in @placed { (each is none) == order.has(id) }
}

// The box hasn't been placed, but its carrier has.
spec fn Planner.is_next(self, id: Size) -> Bool {
  id < @placed.size
    and @placed[id] is none
    and if @all[id].carrier is some(carrier) { @placed[carrier.id] is not none }
}

spec fn Planner.has_tried(self, earlier: Planner, id: Size, has_fit: Bool) -> Bool {
  @all == earlier.all
    and @fences == earlier.fences
    and @layers.size == earlier.layers.size
    and if has_fit { @has_placed(earlier, id) } else { @placed == earlier.placed }
}

spec fn Planner.has_placed(self, earlier: Planner, id: Size) -> Bool {
  @placed.size == earlier.placed.size and every other, each in @placed {
    if other == id { each is not none } else { each == earlier.placed[other] }
  }
}

spec fn Planner.can_go_with_carrier(self, id: Size, bend: Bend) -> Bool {
  @is_next(id) and @all[id].straight.bent(bend) is some(route) and @suits_carrier(id, route)
}

spec fn Planner.suits_carrier(self, id: Size, route: Route) -> Bool {
  @is_next(id) and if @all[id].carrier is some(carrier) { @carried_orders(route, carrier).together }
}

proof fn Planner.can_follow_carrier(self, id: Size) {
  require @is_next(id)

  claim @can_go_with_carrier(id, @carried_course(id).bend)

  if @all[id].carrier is some(carrier) and @placed[carrier.id] is some((course, _)) {
    routes.bends_within(@all[id].straight, @all[carrier.id].straight, course.bend)
  }
}

proof fn Planner.links_keep_apart(self, choices: [Choice]) {
  require choices.size == @all.size
  require every id, choice in choices {
    @placed[id] is some((course, _))
      and choice == Choice { bend: course.bend, wave: @schedule.waves[id], layer: course.layer }
  }

  claim keep_apart(@all, choices)

  prove every id, choice in choices { choice.route(@all[id].change) == @placed[id]?.1 }
  prove every i, a in @all {
    every j, b in @all {
      i == j or are_safe_pair(a.change, choices[i], b.change, choices[j])
    }
  } by {
    if @placed[i] is some(own) and @placed[j] is some(theirs) {
      routes.orders_are_mutual(own.1, theirs.1)
    }
  }
}

proof fn Planner.fences_keep_to_panes(self, choices: [Choice]) {
  require choices.size == @all.size
  require every id, choice in choices { @placed[id]?.0.bend == choice.bend }

  claim keep_to_panes(@all, choices)
}

proof fn Planner.links_are_kept(
  self,
  id: Size,
  course: Course,
  route: Route,
  links: [Link],
  schedule: Schedule,
) {
  require @is_next(id), course.layer < @layers.size, schedule.has_joined(@schedule, id, links)
  require every link in links {
    link.other < @placed.size and @placed[link.other] is not none
  }

  require every other in @layers[course.layer] { @is_minded(id, route, other, links) }

  claim are_linked(@all, @placed.with_item_at(id, (course, route)), schedule)

  prove every j, each in @placed {
    if each is some(theirs)
        and theirs.0.layer == course.layer
        and (@all[id].change.must_avoid(@all[j].change)
          or @all[j].change.must_avoid(@all[id].change)) {
      has_link(schedule.links_of(id), route, j, theirs.1)
    }
  }

  prove every j in 0..@placed.size {
    every link in @schedule.links_of(j) { schedule.links_of(j).has(link) }
  }
}

// No box starts out lifted, and no two that must avoid each other would collide if all went
// straight at once.
spec fn can_go_together(all: [Traveler]) -> Bool {
  every i, a in all {
    not a.change.starts_lifted() and every j, b in all {
      if i != j and a.change.must_avoid(b.change) { a.straight.can_go_with(b.straight) }
    }
  }
}

// So far, no box has been bent, delayed or lifted.
spec fn Planner.is_plain(self) -> Bool {
  (every each in @placed { each is none or each?.0 == Course {} })
    and every wave in @schedule.waves { wave == 0 }
}

proof fn quiet_boxes_go_together(all: [Traveler], changes: Map<Text, Change>) {
  require travelers.are_listed(all, changes)

  claim if are_quiet(changes) { can_go_together(all) }

  prove every i, a in all {
    every j, b in all {
      if are_quiet(changes) and i != j and a.change.must_avoid(b.change) {
        a.straight.can_go_with(b.straight)
      }
    }
  } by {
    // The changes speak of one slide, and the planner of three legs.
    routes.straight_is_one_slide(a.straight, b.straight)
  }
}
