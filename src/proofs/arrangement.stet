// Why the arrangement joins the same screens as the seams do.
part of arrangement

spec fn is_placed(places: [Rect?], screen: Int) -> Bool {
  0 <= screen < places.size and places[screen] is not none
}

spec fn is_at_origin(place: Rect?) -> Bool {
  place is some(rect) and rect.x.start == 0 and rect.y.start == 0
}

spec fn are_in_contact(a: Rect?, b: Rect?) -> Bool {
  a is some(one) and b is some(other) and are_touching(one, other)
}

// No seam leads from a screen that has a place to one that hasn't.
spec fn is_closed(places: [Rect?], seams: [Seam]) -> Bool {
  every seam in seams {
    is_placed(places, seam.first.screen) == is_placed(places, seam.second.screen)
  }
}

spec fn Tie.is_loose(self, map: EdgeMap, places: [Rect?]) -> Bool {
  (from, to) = (@seam.exit(@side).screen, @seam.entry(@side).screen)
  map.seams.has(@seam)
    and @seam.axis == @side.axis
    and from < places.size
    and to < places.size
    and from < map.desk.monitors.size
    and to < map.desk.monitors.size
    and 0 <= @exit.start < @exit.end <= map.desk.monitors[from].points(@side.axis.other())
    and 0 <= @entry.start < @entry.end <= map.desk.monitors[to].points(@side.axis.other())
    and places[from] == @anchor
    and places[to] is none
}

// The seam's gates lie along the edges of the anchor and of `rect`.
spec fn Tie.fits(self, rect: Rect) -> Bool {
  (from, to) = (@anchor.span(@side.axis.other()), rect.span(@side.axis.other()))
  0 <= @exit.start < @exit.end <= from.end - from.start
    and 0 <= @entry.start < @entry.end <= to.end - to.start
}

spec fn keeps_contacts(split: [Bool], places: [Rect?]) -> Bool {
  every i, a in places {
    every j, b in places {
      if are_in_contact(a, b) { split.get(i) == split.get(j) }
    }
  }
}

// A split can't take a screen of the group away from `start` without cutting both a seam and a
// contact.
spec fn holds_together(split: [Bool], group: [Rect?], start: Int, seams: [Seam]) -> Bool {
  not (cuts_no_seam(split, seams) or keeps_contacts(split, group)) or every screen, place in group {
    if place is not none { split.get(screen) == split.get(start) }
  }
}

// `start`, at 0, 0, and just the screens that it leads to, joined up by their own contacts.
spec fn is_group(group: [Rect?], start: Int, map: EdgeMap) -> Bool {
  is_tidy(group, map.desk.monitors)
    and 0 <= start < group.size
    and is_at_origin(group[start])
    and is_closed(group, map.seams)
    and every split: List<Bool> { holds_together(split, group, start, map.seams) }
}

spec fn is_moved_as_one(moved: [Rect?], group: [Rect?]) -> Bool {
  moved.size == group.size
    and (every i in 0..group.size {
      (moved[i] is none) == (group[i] is none)
        and if moved[i] is some(a) and group[i] is some(b) { same_size(a, b) }
    })
    and every i in 0..group.size {
      every j in 0..group.size {
        if moved[i] is some(a)
            and moved[j] is some(b)
            and group[i] is some(c)
            and group[j] is some(d) {
          a.x.start - b.x.start == c.x.start - d.x.start
            and a.y.start - b.y.start == c.y.start - d.y.start
        }
      }
    }
}

// `joins_the_same_screens`, for one split and the screens that have been placed so far.
spec fn is_faithful(split: [Bool], places: [Rect?], seams: [Seam]) -> Bool {
  if keeps_contacts(split, places) {
    every seam in seams {
      if is_placed(places, seam.first.screen) {
        split.get(seam.first.screen) == split.get(seam.second.screen)
      }
    }
  } else {
    not cuts_no_seam(split, seams)
  }
}

spec fn share_no_screen(places: [Rect?], group: [Rect?]) -> Bool {
  every screen in 0..places.size { not (is_placed(places, screen) and is_placed(group, screen)) }
}

// `both` has the screens and contacts of `places` and of `group`, and no others. Those of `places`
// haven't moved.
spec fn is_union(both: [Rect?], places: [Rect?], group: [Rect?]) -> Bool {
  both.size == places.size
    and group.size == places.size
    and (every i in 0..both.size {
      if group[i] is none { both[i] == places[i] } else { both[i] is not none }
    })
    and every i in 0..both.size {
      every j in 0..both.size {
        are_in_contact(both[i], both[j])
          == (are_in_contact(places[i], places[j]) or are_in_contact(group[i], group[j]))
      }
    }
}

// The new screen has a seam with one screen of the group, and touches one.
proof fn still_holds_together(
  split: [Bool],
  map: EdgeMap,
  before: [Rect?],
  after: [Rect?],
  start: Int,
  tie: Tie,
  place: Rect,
) {
  require holds_together(split, before, start, map.seams), tie.is_loose(map, before)
  require after == before.with_item_at(tie.screen(), place)
  require any other in before { are_in_contact(other, place) }
  claim holds_together(split, after, start, map.seams)
}

// A group that's built out from another of its screens still has the one that it began with.
proof fn has_start(map: EdgeMap, group: [Rect?], start: Int, rebuilt: [Rect?], first: Int) {
  require is_group(group, start, map), is_placed(group, first), is_group(rebuilt, first, map)
  claim is_placed(rebuilt, start)

  split = rebuilt.map(place => place is none)
  prove cuts_no_seam(split, map.seams)
  prove holds_together(split, group, start, map.seams)
}

proof fn is_still_a_group(map: EdgeMap, group: [Rect?], first: Int, moved: [Rect?], start: Int) {
  require is_group(group, first, map), is_moved_as_one(moved, group)
  require is_placed(group, start), is_at_origin(moved[start])
  claim is_group(moved, start, map)

  prove every i in 0..group.size {
    every j in 0..group.size {
      are_in_contact(moved[i], moved[j]) == are_in_contact(group[i], group[j])
    }
  }

  prove every split: List<Bool> { holds_together(split, moved, start, map.seams) } by {
    prove holds_together(split, group, first, map.seams)
  }
}

proof fn group_is_new(map: EdgeMap, places: [Rect?], group: [Rect?], start: Size) {
  require places.size == map.desk.monitors.size, start < places.size
  require is_closed(places, map.seams), places[start] is none
  require every split: List<Bool> { holds_together(split, group, start, map.seams) }
  claim share_no_screen(places, group)

  split = places.map(place => place is none)
  prove cuts_no_seam(split, map.seams)
  prove holds_together(split, group, start, map.seams)
}

proof fn stays_faithful(
  split: [Bool],
  places: [Rect?],
  group: [Rect?],
  both: [Rect?],
  start: Int,
  seams: [Seam],
) {
  require is_faithful(split, places, seams), is_union(both, places, group)
  require holds_together(split, group, start, seams), is_closed(group, seams)
  claim is_faithful(split, both, seams)
}
