// Lemmas about paths.
part of pipework

// Whether no open link leads into or out of the region.
spec fn Pipework.is_sealed(self, shut: Set<Text>, region: Set<Int>) -> Bool {
  every link in @links {
    if link.is_open(shut) { region.has(link.from) == region.has(link.to) }
  }
}

spec fn Pipework.holds_every_tank(self, region: Set<Int>) -> Bool {
  every id, pipe in @pipes {
    if pipe.is_tank { region.has(id) }
  }
}

proof fn paths_stay_on_one_side(pipework: Pipework, shut: Set<Text>, region: Set<Int>) {
  require pipework.is_sealed(shut, region)
  claim every from: Int, to: Int {
    if pipework.connects(shut, from, to) { region.has(from) == region.has(to) }
  }

  prove every from: Int, to: Int, path: Path {
    if pipework.is_open_path(shut, path.pipes, from, to) { region.has(from) == region.has(to) }
  } by {
    prove every i in 0..path.pipes.size {
      Int.of(path.pipes[i]) is some(pipe) and region.has(from) == region.has(pipe)
    }
  }
}

proof fn water_stays_outside(pipework: Pipework, shut: Set<Text>, region: Set<Int>) {
  require pipework.is_sealed(shut, region)
  require every id, pipe in pipework.pipes {
    if pipe.is_tank { not region.has(id) }
  }

  claim every pipe in region { not pipework.has_water(shut, pipe) }

  paths_stay_on_one_side(pipework, shut, region)
}

// Closing more valves keeps a region sealed.
proof fn sealed_off_is_cut_off(pipework: Pipework, valves: Set<Text>, wet: Set<Int>, pipe: PipeId) {
  require pipework.is_sealed(valves, wet), pipework.holds_every_tank(wet), not wet.has(pipe)
  claim pipework.is_cut_off_by(valves, pipe)
}

proof fn path_connects(pipework: Pipework, shut: Set<Text>, path: Path, from: Int, to: Int) {
  require pipework.is_open_path(shut, path.pipes, from, to)
  claim pipework.connects(shut, from, to)
}

proof fn water_flows_both_ways(pipework: Pipework, shut: Set<Text>, from: Int, to: Int) {
  require pipework.connects(shut, from, to)
  claim pipework.connects(shut, to, from)

  prove every path: Path {
    if pipework.is_open_path(shut, path.pipes, from, to) { pipework.connects(shut, to, from) }
  } by {
    path_connects(pipework, shut, Path { pipes: path.pipes.reversed() }, to, from)
  }
}

proof fn path_goes_on(pipework: Pipework, shut: Set<Text>, from: Int, last: Int, to: Int) {
  require pipework.connects(shut, from, last), pipework.can_flow(shut, last, to)
  claim pipework.connects(shut, from, to)

  prove every path: Path {
    if pipework.is_open_path(shut, path.pipes, from, last) { pipework.connects(shut, from, to) }
  } by {
    path_connects(pipework, shut, Path { pipes: path.pipes + [to] }, from, to)
  }
}

// A search finds each pipe from an earlier one, so a path leads to each from a start.
proof fn found_in_order_are_connected(
  pipework: Pipework,
  shut: Set<Text>,
  starts: [Int],
  found: [Int],
) {
  require every i in 0..found.size {
    starts.has(found[i]) or any j in 0..i { pipework.can_flow(shut, found[j], found[i]) }
  }

  claim every pipe in found {
    any start in starts { pipework.connects(shut, start, pipe) }
  }

  decreases found.size

  pipe = found.last() else return
  earlier = found[..found.size - 1]
  found_in_order_are_connected(pipework, shut, starts, earlier)
  if starts.has(pipe) {
    path_connects(pipework, shut, Path { pipes: [pipe] }, pipe, pipe)
  } else if earlier.first_where(last => pipework.can_flow(shut, last, pipe)) is some(last) {
    if starts.first_where(start => pipework.connects(shut, start, last)) is some(start) {
      path_goes_on(pipework, shut, start, last, pipe)
    }
  }
}
