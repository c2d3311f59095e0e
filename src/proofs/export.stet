// The rules of crossing, as they hold of the exported file.
part of export

spec fn Stretch.is_apart_from(self, other: Stretch) -> Bool {
  @screen != other.screen
    or @side != other.side
    or @start + @count <= other.start
    or other.start + other.count <= @start
}

spec fn Stretch.names(self, map: EdgeMap, screen: Size, side: Side, pixels: Span) -> Bool {
  screen < map.desk.monitors.size
    and @screen == map.desk.monitors[screen].name
    and @side == side
    and @start == pixels.start
    and @start + @count == pixels.end
}

spec fn Stretch.is_dead_end_for(self, map: EdgeMap, run: Run) -> Bool {
  run.seam is none and @names(map, run.screen, run.side, run.pixels)
}

spec fn Crossing.stands_for(self, map: EdgeMap, run: Run) -> Bool {
  run.seam is some(seam)
    and @from.names(map, run.screen, run.side, run.pixels)
    and @to.names(
      map,
      seam.entry(run.side).screen,
      run.side.opposite(),
      seam.entry(run.side).pixels,
    )
}

spec fn Export.lists_no_pixel_twice(self) -> Bool {
  (every j in 0..@crossings.size {
    every i in 0..j { @crossings[i].from.is_apart_from(@crossings[j].from) }
  })
    and (every j in 0..@dead_ends.size {
      every i in 0..j { @dead_ends[i].is_apart_from(@dead_ends[j]) }
    })
    and every crossing in @crossings {
      every dead_end in @dead_ends { crossing.from.is_apart_from(dead_end) }
    }
}

spec fn Export.lists_only_real_runs(self, map: EdgeMap) -> Bool {
  (every crossing in @crossings {
    any run: Run { run.is_sound(map) and crossing.stands_for(map, run) }
  })
    and every dead_end in @dead_ends {
      any run: Run { run.is_sound(map) and dead_end.is_dead_end_for(map, run) }
    }
}

spec fn Export.lists_every_pixel(self, map: EdgeMap) -> Bool {
  every monitor in map.desk.monitors {
    every side: Side {
      every pixel in 0..monitor.pixels(side.axis.other()) {
        (any crossing in @crossings { crossing.from.holds(monitor.name, side, pixel) })
          or any dead_end in @dead_ends { dead_end.holds(monitor.name, side, pixel) }
      }
    }
  }
}
