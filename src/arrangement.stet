// Approximates the seams by one rectangle of points for each screen, which is all that an operating
// system's display settings can hold. judging.stet says how well that came out.
part proofs/arrangement

import ./edge_map { EdgeMap }
import ./geometry { Rect, Side, Span, are_touching, is_free_place, same_size }
import ./judging { is_reversed }
import ./monitor { Monitor }
import ./points { points_holding }
import ./seams { Seam }

// The points left empty before a group of screens that the main one doesn't lead to.
const island_gap = 200

// How many of a group's screens it may be built out from, to get them all the right way round.
// That's all of them on a desk of six, and keeps a large wall quick.
const most_starts = 6

// A place for each screen, or none if it hasn't been placed yet.
type Places = List<Rect?>

// How screens that stand side by side are lined up: just as they stand, or with their tops or
// bottoms made flush where they nearly are.
type Lineup = exact | flush

// Which neighbours are placed first: those side by side, those one above the other, or those whose
// frames are nearest. Rows usually are, since a jump in height is what loses the pointer.
type Order = rows | columns | nearest

// Which ways a screen may be pushed, to get it clear of those that have their places. Outward is
// away from the neighbour that it's being placed against.
type Push = outward | any_way

// What comes first in choosing a screen's place.
type Aim =
  // Keeping its crossings. It's only pushed outward.
  | crossings
  // Not being the wrong way round from a neighbour, even if that gives up crossings and heights.
  // It's pushed outward, and then any way if that wasn't enough.
  | right_way_round

// One way of building a group. `best_group` says which are tried, and when.
data Plan { aim: Aim, order: Order, lineup: Lineup }

// How badly a place or a group fits its seams. Each field outweighs all those after it.
data Cost {
  // The number of seams whose screens are the wrong way round.
  reversed: Int,
  // The real length of the seams whose screens don't touch.
  lost_length: Int,
  // How far out of line the seams are, in points.
  slip: Int,
}

Cost is Ordered

// A seam from a screen that has its place, `anchor`, to one that's looking for its own. `exit`
// and `entry` are the points that its gates lie in, on the anchor and on the other screen.
data Tie { seam: Seam, side: Side, anchor: Rect, exit: Span, entry: Span, lineup: Lineup }

pub spec fn is_screen_sized(rect: Rect, monitor: Monitor) -> Bool {
  rect.x.end - rect.x.start == monitor.points(:horizontal)
    and rect.y.end - rect.y.start == monitor.points(:vertical)
}

spec fn is_tidy(places: [Rect?], monitors: [Monitor]) -> Bool {
  places.size == monitors.size
    and (every i in 0..places.size {
      if places[i] is some(rect) { is_screen_sized(rect, monitors[i]) }
    })
    and every i in 0..places.size {
      every j in 0..places.size {
        if i != j and places[i] is some(a) and places[j] is some(b) { not a.overlaps(b) }
      }
    }
}

// A split divides the screens in two, by giving a Bool for each.
pub spec fn cuts_no_seam(split: [Bool], seams: [Seam]) -> Bool {
  every seam in seams {
    split.get(seam.first.screen) == split.get(seam.second.screen)
  }
}

pub spec fn cuts_no_contact(split: [Bool], rects: [Rect]) -> Bool {
  every i, a in rects {
    every j, b in rects {
      if are_touching(a, b) { split.get(i) == split.get(j) }
    }
  }
}

// However the screens are split, the two parts touch just if a seam joins them. So a chain of
// touching rectangles leads from one screen to another just if a chain of seams does.
pub spec fn joins_the_same_screens(rects: [Rect], seams: [Seam]) -> Bool {
  every split: List<Bool> { cuts_no_seam(split, seams) == cuts_no_contact(split, rects) }
}

// Returns each screen's rectangle. The main screen's upper left corner is at 0, 0.
pub fn arrange(map: EdgeMap) -> List<Rect> {
  claim terminates

  // These add up positions, and keep their guards against overflowing 64 bits.
  claim never panics except [
    Rect.against,
    Rect.gap_to,
    Rect.measured_from,
    Span.shifted,
    Span.size,
    Span.middle,
    Tie.error,
    place_cost,
    side_by_side,
    prelude.Int.abs,
    prelude.Slice.sum,
  ]
  claim result.size == map.desk.monitors.size
  claim every i in 0..result.size { is_screen_sized(result[i], map.desk.monitors[i]) }
  claim every i in 0..result.size {
    every j in 0..result.size {
      if i != j { not result[i].overlaps(result[j]) }
    }
  }

  claim if result.first() is some(main) { main.x.start == 0 and main.y.start == 0 }
  claim joins_the_same_screens(result, map.seams)

  var places: Places = List.filled(map.desk.monitors.size, none)
  for screen in 0..places.size {
    invariant is_tidy(places, map.desk.monitors)
    invariant every done in 0..screen { is_placed(places, done) }
    invariant if screen == 0 {
      every place in places { place is none }
    } else {
      is_at_origin(places[0])
    }

    // Only whole groups have been placed, and each is joined up by its own contacts.
    invariant is_closed(places, map.seams)
      and every split: List<Bool> { is_faithful(split, places, map.seams) }

    if places[screen] is none {
      group = best_group(map, screen)
      proof group_is_new(map, places, group, screen)
      spec before = places
      places = side_by_side(places, group, map.desk.monitors)
      prove every split: List<Bool> { is_faithful(split, places, map.seams) } by {
        stays_faithful(split, before, group, places, screen, map.seams)
      }
    }
  }

  rects = places.map(place => place else panic("a screen is in its own group"))
  prove every split: List<Bool> {
    cuts_no_seam(split, map.seams) == cuts_no_contact(split, rects)
  }

  rects
}

fn taken(places: [Rect?]) -> List<Rect> {
  claim every place in places {
    if place is some(rect) { result.has(rect) }
  }

  claim every rect in result {
    any place in places { place == rect }
  }

  places.filter_map(place => place)
}

// Adds `group` to the right of `places`. It doesn't touch them, since no seam leads there.
fn side_by_side(places: [Rect?], group: [Rect?], monitors: [Monitor]) -> Places {
  require group.size == places.size
  claim if is_tidy(places, monitors) and is_tidy(group, monitors) { is_tidy(result, monitors) }
  claim if every place in places { place is none } { result == group }
  claim if is_tidy(places, monitors)
      and is_tidy(group, monitors)
      and share_no_screen(places, group) {
    is_union(result, places, group)
  }

  right = taken(places).map(rect => rect.x.end).max() else return group
  left = taken(group).map(rect => rect.x.start).min() else return places
  prove every place in places {
    if place is some(rect) { rect.x.end <= right }
  }

  prove every place in group {
    if place is some(rect) { rect.x.start >= left }
  }

  shift = right + island_gap - left
  List.filled_by(places.size, screen => {
    if group[screen] is some(rect) { rect.shifted(:horizontal, shift) } else { places[screen] }
  })
}

fn screen_rect(monitor: Monitor) -> Rect {
  Rect(0, 0, monitor.points(:horizontal), monitor.points(:vertical))
}

// Builds the group of screens that `start` leads to by several plans, and returns the cheapest.
fn best_group(map: EdgeMap, start: Size) -> Places {
  require start < map.desk.monitors.size
  claim is_group(result, start, map)

  // Every group is built for its crossings. A row that's a little out of level has a stepped edge,
  // which the next row can't always rest against without coming apart, so both lineups are tried.
  exact = arrange_group(map, start, Plan { aim: :crossings, order: :rows, lineup: :exact })
  flush = arrange_group(map, start, Plan { aim: :crossings, order: :rows, lineup: :flush })
  usual = cheaper(map, exact, flush)

  // While that leaves two screens the wrong way round, it's built again to avoid that. The screens
  // that are placed first can leave a later one no good place, so each round starts from another
  // screen, and tries every order and lineup.
  var best = usual, starts = 0
  for first, place in usual {
    if place is none { continue }
    if starts == most_starts or group_cost(map, best).reversed == 0 { break }

    starts += 1
    for order in Order.all {
      for lineup in Lineup.all {
        rebuilt = arrange_group(map, first, Plan { aim: :right_way_round, order, lineup })
        proof has_start(map, usual, start, rebuilt, first)
        moved = with_origin_at(rebuilt, start)
        proof is_still_a_group(map, rebuilt, first, moved, start)
        best = cheaper(map, best, moved)
      }
    }
  }

  best
}

// The same group, moved so that the upper left corner of `screen` is at 0, 0.
fn with_origin_at(group: [Rect?], screen: Size) -> Places {
  proved require is_placed(group, screen)
  claim is_at_origin(result[screen]) and is_moved_as_one(result, group)

  origin = group[screen] else panic("a group has the same screens from any start")
  group.map(place => place.map(rect => rect.measured_from(origin)))
}

fn cheaper(map: EdgeMap, take group: Places, take other: Places) -> Places {
  require group.size == map.desk.monitors.size, other.size == group.size
  claim result == group or result == other

  if group_cost(map, other) < group_cost(map, group) { other } else { group }
}

// A group's slip is the worst in height, among the seams whose screens touch.
fn group_cost(map: EdgeMap, group: [Rect?]) -> Cost {
  require group.size == map.desk.monitors.size

  var reversed = List<Seam>(), lost = List<Seam>(), worst_slip = 0
  for seam in map.seams {
    anchor = group[seam.first.screen] else continue
    place = group[seam.second.screen] else continue
    tie = Tie(map, seam, seam.axis.forward(), anchor, :exact)
    if is_reversed(anchor, tie.side, place) { reversed.push(seam) }
    if not anchor.touches(place, tie.side) {
      lost.push(seam)
    } else if seam.axis is :horizontal {
      worst_slip = max(worst_slip, tie.error(place).abs())
    }
  }

  Cost {
    reversed: reversed.size,
    lost_length: lost.sum(seam => seam.stretch.size()),
    slip: worst_slip,
  }
}

// Places `start` and the screens that it leads to, one at a time, each against an earlier one.
fn arrange_group(map: EdgeMap, start: Size, plan: Plan) -> Places {
  require start < map.desk.monitors.size
  claim is_group(result, start, map)

  var places: Places = List.filled(map.desk.monitors.size, none)
  places[start] = screen_rect(map.desk.monitors[start])
  loop {
    invariant is_tidy(places, map.desk.monitors) and is_at_origin(places[start])

    // The screens placed so far are joined to `start` both by seams and by contacts.
    invariant every split: List<Bool> { holds_together(split, places, start, map.seams) }
    decreases places.count(place => place is none)

    ties = loose_ties(map, places, plan.lineup)
    strongest = ties.max_by(tie => priority(map, tie.seam, plan.order)) else return places
    screen = strongest.screen()
    own_ties = ties.filter(tie => tie.screen() == screen)
    place = best_place(screen_rect(map.desk.monitors[screen]), own_ties, taken(places), plan.aim)
    spec before = places
    places[screen] = place
    prove every split: List<Bool> { holds_together(split, places, start, map.seams) } by {
      still_holds_together(split, map, before, places, start, strongest, place)
    }
  }
}

// The seam with the highest is followed first. Among equals in the order, that's the longest.
fn priority(map: EdgeMap, seam: Seam, order: Order) -> (Int, Int) {
  (first, second) = (map.desk.monitors[seam.first.screen], map.desk.monitors[seam.second.screen])
  rank = match order {
    :rows => if seam.axis is :horizontal { 1 } else { 0 }
    :columns => if seam.axis is :vertical { 1 } else { 0 }
    :nearest => -first.outline().gap_to(second.outline(), seam.axis.forward())
  }

  (rank, seam.stretch.size())
}

fn loose_ties(map: EdgeMap, places: [Rect?], lineup: Lineup) -> List<Tie> {
  require places.size == map.desk.monitors.size
  claim every tie in result { tie.is_loose(map, places) }
  claim if result.is_empty() { is_closed(places, map.seams) }

  var ties = List<Tie>()
  for at, seam in map.seams {
    for tried, side in Side.all {
      invariant if ties.is_empty() {
        is_closed(places, map.seams[..at]) and every way in Side.all[..tried] {
          way.axis != seam.axis
            or not is_placed(places, seam.exit(way).screen)
            or is_placed(places, seam.entry(way).screen)
        }
      }

      if side.axis == seam.axis
          and places[seam.exit(side).screen] is some(anchor)
          and places[seam.entry(side).screen] is none {
        ties.push(Tie(map, seam, side, anchor, lineup))
      }
    }
  }

  ties
}

fn Tie.new(map: EdgeMap, seam: Seam, side: Side, anchor: Rect, lineup: Lineup) -> Tie {
  (exit, entry, along) = (seam.exit(side), seam.entry(side), seam.axis.other())
  Tie {
    seam,
    side,
    anchor,
    exit: points_holding(map.desk.monitors[exit.screen], along, exit.pixels),
    entry: points_holding(map.desk.monitors[entry.screen], along, entry.pixels),
    lineup,
  }
}

fn Tie.screen(self) -> Size { @seam.entry(@side).screen }

// How far `rect` would have to slide for the middles of the seam's two gates to meet. A flush
// lineup may stray from that by a tenth of the screen's height.
fn Tie.error(self, rect: Rect) -> Int {
  along = @side.axis.other()
  exit = @anchor.span(along).start + @exit.middle()
  exact = exit - (rect.span(along).start + @entry.middle())
  if @lineup is :exact or @side.axis is :vertical { return exact }

  (tops, bottoms) = (@anchor.y.start - rect.y.start, @anchor.y.end - rect.y.end)
  flush = if (tops - exact).abs() <= (bottoms - exact).abs() { tops } else { bottoms }
  if (flush - exact).abs() <= rect.y.size() / 10 { flush } else { exact }
}

// Where the screen would go for this seam alone, and then the places further along the same side
// where it would rest against an obstacle.
fn Tie.proposals(self, rect: Rect, obstacles: [Rect]) -> List<Rect> {
  claim not result.is_empty()
  claim every place in result { same_size(place, rect) }
  claim if @fits(rect) {
    every place in result { are_touching(@anchor, place) }
  }

  ideal = rect.against(@anchor, @side).shifted(@side.axis.other(), @error(rect))
  var proposals: List<Rect> = [ideal]
  for side in Side.all.filter(side => side.axis != @side.axis) {
    slid = obstacles.map(obstacle => ideal.against(obstacle, side))
    proposals.append(slid.filter(place => @anchor.touches(place, @side)))
  }

  proposals
}

// A place's slip is summed over all of its ties, both along each seam and across it. Being the
// wrong way round only counts where that's the aim.
fn place_cost(place: Rect, ties: [Tie], aim: Aim) -> Cost {
  reversed = match aim {
    :crossings => 0
    :right_way_round => ties.count(tie => is_reversed(tie.anchor, tie.side, place))
  }

  lost = ties.filter(tie => not tie.anchor.touches(place, tie.side))
  slip = ties.sum(tie => tie.error(place).abs() + tie.anchor.gap_to(place, tie.side).abs())
  Cost { reversed, lost_length: lost.sum(tie => tie.seam.stretch.size()), slip }
}

fn best_place(rect: Rect, ties: [Tie], obstacles: [Rect], aim: Aim) -> Rect {
  proved require not ties.is_empty()
  proved require every tie in ties { tie.fits(rect) and obstacles.has(tie.anchor) }
  claim is_free_place(result, rect, obstacles)
  claim any obstacle in obstacles { are_touching(obstacle, result) }

  outward = cheapest_place(rect, ties, obstacles, aim, :outward)
  if aim is :crossings or place_cost(outward, ties, aim).reversed == 0 { return outward }

  // Pushing a screen away from one neighbour has taken it right past another. Pushing it the other
  // ways is slow on a large wall, since that goes back through the screens that have been placed.
  cheapest_place(rect, ties, obstacles, aim, :any_way)
}

fn cheapest_place(rect: Rect, ties: [Tie], obstacles: [Rect], aim: Aim, push: Push) -> Rect {
  proved require not ties.is_empty()
  proved require every tie in ties { tie.fits(rect) and obstacles.has(tie.anchor) }
  claim is_free_place(result, rect, obstacles)
  claim any obstacle in obstacles { are_touching(obstacle, result) }

  var places = List<Rect>()
  for tie in ties {
    invariant every place in places { is_free_place(place, rect, obstacles) }
    invariant every place in places {
      any obstacle in obstacles { are_touching(obstacle, place) }
    }

    for proposal in tie.proposals(rect, obstacles) {
      places.push(proposal.pushed_clear(tie.side, obstacles))
      if push is :any_way {
        other_ways = Side.all.filter(way => way != tie.side)
        places.append(other_ways.map(way => proposal.pushed_clear(way, obstacles)))
      }
    }
  }

  places.min_by(place => place_cost(place, ties, aim))
    else panic("a screen is only placed by a tie")
}
