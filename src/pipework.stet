// The tower's pipework, as a graph. Its nodes are pipes and tanks, and its edges are links.
import graph

part proofs/pipework

// A position in `Pipework.pipes`.
pub type PipeId = Int

// A stretch of pipe with no valve in it, or a tank.
pub data Pipe { name: Text, is_tank: Bool }

// Water passes through a link in both directions. One without a valve can never be closed.
pub data Link { from: PipeId, to: PipeId, valve: Text? }

pub data Apartment { name: Text, pipe: PipeId }

pub data Pipework {
  pipes: List<Pipe> = [],
  links: List<Link> = [],
  apartments: List<Apartment> = [],
}
  where links.all(link => 0 <= link.from < pipes.size and 0 <= link.to < pipes.size),
    apartments.all(apartment => 0 <= apartment.pipe < pipes.size)

// ## What it means to have water
// From here on, `shut` names the valves that are closed. All the others let water through.

spec data Path { pipes: List<Int> }

spec fn Pipework.can_flow(self, shut: Set<Text>, from: Int, to: Int) -> Bool {
  any link in @links {
    ((link.from == from and link.to == to) or (link.from == to and link.to == from))
      and not (link.valve is some(name) and shut.has(name))
  }
}

spec fn Pipework.is_open_path(self, shut: Set<Text>, pipes: [Int], from: Int, to: Int) -> Bool {
  pipes.size > 0
    and pipes[0] == from
    and pipes[pipes.size - 1] == to
    and every i in 1..pipes.size { @can_flow(shut, pipes[i - 1], pipes[i]) }
}

spec fn Pipework.connects(self, shut: Set<Text>, from: Int, to: Int) -> Bool {
  any path: Path { @is_open_path(shut, path.pipes, from, to) }
}

// Whether some path from some tank reaches the pipe without meeting a closed valve.
pub spec fn Pipework.has_water(self, shut: Set<Text>, pipe: Int) -> Bool {
  any tank in 0..@pipes.size { @pipes[tank].is_tank and @connects(shut, tank, pipe) }
}

// Whether the pipe has no water once these valves are closed, however the others stand.
pub spec fn Pipework.is_cut_off_by(self, valves: Set<Text>, pipe: Int) -> Bool {
  every shut: Set<Text> {
    if every name in valves { shut.has(name) } { not @has_water(shut, pipe) }
  }
}

// Whether these are valves of the pipework, and cut the pipe off.
pub spec fn Pipework.can_isolate_with(self, valves: Set<Text>, pipe: Int) -> Bool {
  @is_cut_off_by(valves, pipe) and every name in valves {
    any link in @links { link.valve == name }
  }
}

// ## Where water goes

fn Link.is_open(self, shut: Set<Text>) -> Bool { not (@valve is some(name) and shut.has(name)) }

// Returns `starts`, and every pipe that water could reach from one of them.
fn Pipework.spread(self, starts: [PipeId], shut: Set<Text>) -> Set<PipeId> {
  claim every start in starts { result.has(start) }
  claim @is_sealed(shut, result)
  claim every pipe in result {
    any start in starts { @connects(shut, start, pipe) }
  }

  open =
    graph.Graph.from_edges(@pipes.size, @open_edges(shut)) else panic("a drawing's size is limited")

  // allow(slow-guard): checking the starts costs less than searching from them.
  found = open.reachable(starts).map(pipe => Int(pipe))

  // Each pipe is found from an earlier one, so there's a path to each.
  prove every i in 0..found.size {
    starts.has(found[i]) or any j in 0..i { @can_flow(shut, found[j], found[i]) }
  }

  proof found_in_order_are_connected(self, shut, starts, found)
  prove every link in @links {
    if link.is_open(shut) {
      open.has_edge(link.from, u32.wrap(link.to)) and open.has_edge(link.to, u32.wrap(link.from))
    }
  }

  prove every link in @links {
    if link.is_open(shut) { found.has(link.from) == found.has(link.to) }
  }

  Set.of(found)
}

fn Pipework.open_edges(self, shut: Set<Text>) -> List<(Int, Int)> {
  claim every edge in result { @can_flow(shut, edge.0, edge.1) }
  claim every link in @links {
    if link.is_open(shut) {
      result.has((link.from, link.to)) and result.has((link.to, link.from))
    }
  }

  var edges = List<(Int, Int)>()
  for link in @links {
    if link.is_open(shut) {
      edges.push((link.from, link.to))
      edges.push((link.to, link.from))
    }
  }

  edges
}

fn Pipework.tanks(self) -> List<PipeId> {
  claim every id in result { 0 <= id < @pipes.size and @pipes[id].is_tank }
  claim every id, pipe in @pipes {
    if pipe.is_tank { result.has(id) }
  }

  var tanks = List<PipeId>()
  for id, pipe in @pipes {
    if pipe.is_tank { tanks.push(id) }
  }

  tanks
}

pub fn Pipework.wet_pipes(self, shut: Set<Text>) -> Set<PipeId> {
  claim every pipe: PipeId { result.has(pipe) == @has_water(shut, pipe) }
  claim @is_sealed(shut, result) and @holds_every_tank(result)

  @spread(@tanks(), shut)
}

// Returns their names, in the drawing's order.
pub fn Pipework.dry_apartments(self, shut: Set<Text>) -> List<Text> {
  claim result == @apartments
    .filter(apartment => not @has_water(shut, apartment.pipe))
    .map(apartment => apartment.name)

  wet = @wet_pipes(shut)
  @apartments.filter(apartment => not wet.has(apartment.pipe)).map(apartment => apartment.name)
}

// ## Planning a shutoff

// Returns the nearest valves that cut `pipe` off from every tank, in the drawing's order, without
// using any that are `unusable`. Returns none if there aren't any that do.
//
// It doesn't matter which valves are closed at present, since they may be reopened.
pub fn Pipework.plan(self, pipe: PipeId, unusable: Set<Text>) -> Set<Text>? {
  // With these valves closed the pipe has no water, whatever else is closed too.
  claim if result is some(valves) { @can_isolate_with(valves, pipe) }
  claim if result is some(valves) {
    every name in valves { not unusable.has(name) }
  }

  // It only gives up if closing every usable valve wouldn't do.
  claim if result is none { @has_water(@valves().difference(unusable), pipe) }
  claim if result is none {
    every way: Set<Text> {
      if @can_isolate_with(way, pipe) {
        any name in way { unusable.has(name) }
      }
    }
  }

  @nearest_valves(pipe, @valves().difference(unusable))
}

// The same, but it chooses from the `usable` valves.
pub fn Pipework.nearest_valves(self, pipe: PipeId, usable: Set<Text>) -> Set<Text>? {
  claim if result is some(valves) { @can_isolate_with(valves, pipe) }
  claim if result is some(valves) {
    every name in valves { usable.has(name) }
  }

  claim if result is none { @has_water(usable, pipe) }

  // The zone is what can't be separated from the pipe.
  zone = @spread([pipe], usable)
  if @tanks().first_where(id => zone.has(id)) is some(tank) {
    proof water_flows_both_ways(self, usable, pipe, tank)
    return none
  }

  // Of the valves around it, those that only lead to dead ends can stay open.
  enclosing = @valves_where(link => zone.has(link.from) != zone.has(link.to))
  wet = @wet_pipes(enclosing)
  proof water_stays_outside(self, enclosing, zone)
  valves = @valves_where(link => wet.has(link.from) != wet.has(link.to))

  // Water stops only at an enclosing valve, and the zone ends only at usable ones.
  prove every name in valves { enclosing.has(name) }
  prove every name in enclosing { usable.has(name) }
  proof sealed_off_is_cut_off(self, valves, wet, pipe)
  valves
}

pub fn Pipework.valves(self) -> Set<Text> { @valves_where(_ => true) }

fn Pipework.valves_where(self, test: pure fn(Link) -> Bool) -> Set<Text> {
  claim every link in @links {
    if link.valve is some(name) and test(link) { result.has(name) }
  }

  claim every name in result {
    any link in @links { link.valve == name and test(link) }
  }

  var names = Set<Text>()
  for link in @links {
    if link.valve is some(name) and test(link) { names.add(name) }
  }

  names
}

pub fn Pipework.find_valve(self, name: Str) -> read Link? {
  @links.first_where(link => link.valve == name)
}

pub fn Pipework.find_pipe(self, name: Str) -> PipeId? {
  @pipes.find_where(pipe => pipe.name == name)
}
