// The tower's pipework, as a graph. Its nodes are pipes and tanks, and its edges are links.
import graph

// A position in `Pipework.pipes`.
pub type PipeId = Int

// A stretch of pipe with no valve in it, or a tank.
pub data Pipe { name: Text, is_tank: Bool }

// Water passes through a link in both directions. One without a valve can never be closed.
pub data Link { from: PipeId, to: PipeId, valve: Text? }

pub data Apartment { name: Text, pipe: PipeId }

pub data Pipework {
  pipes: List<Pipe> = [],
  links: List<Link> = [],
  apartments: List<Apartment> = [],
}
  where links.all(link => 0 <= link.from < pipes.size and 0 <= link.to < pipes.size),
    apartments.all(apartment => 0 <= apartment.pipe < pipes.size)

// ## Where water goes
// In these, `shut` names the valves that are closed. All the others let water through.

fn Link.is_open(self, shut: Set<Text>) -> Bool { not (@valve is some(name) and shut.has(name)) }

// Returns `starts`, and every pipe that water could reach from one of them.
fn Pipework.spread(self, starts: [PipeId], shut: Set<Text>) -> Set<PipeId> {
  var edges = List<(Int, Int)>()
  for link in @links {
    if link.is_open(shut) {
      edges.push((link.from, link.to))
      edges.push((link.to, link.from))
    }
  }

  open = graph.Graph.from_edges(@pipes.size, edges) else panic("a drawing's size is limited")
  Set.of(open.reachable(starts).map(pipe => Int(pipe)))
}

fn Pipework.tanks(self) -> List<PipeId> {
  var tanks = List<PipeId>()
  for id, pipe in @pipes {
    if pipe.is_tank { tanks.push(id) }
  }

  tanks
}

pub fn Pipework.wet_pipes(self, shut: Set<Text>) -> Set<PipeId> { @spread(@tanks(), shut) }

// Returns their names, in the drawing's order.
pub fn Pipework.dry_apartments(self, shut: Set<Text>) -> List<Text> {
  wet = @wet_pipes(shut)
  @apartments.filter(apartment => not wet.has(apartment.pipe)).map(apartment => apartment.name)
}

// ## Planning a shutoff

// Returns the nearest valves that cut `pipe` off from every tank, in the drawing's order, without
// using any that are `unusable`. Returns none if there aren't any that do.
//
// It doesn't matter which valves are closed at present, since they may be reopened.
pub fn Pipework.plan(self, pipe: PipeId, unusable: Set<Text>) -> Set<Text>? {
  // The zone is what can't be separated from the pipe.
  usable = @valves().difference(unusable)
  zone = @spread([pipe], usable)
  if @tanks().any(tank => zone.has(tank)) { return none }

  // Of the valves around it, those that only lead to dead ends can stay open.
  enclosing = @valves_where(link => zone.has(link.from) != zone.has(link.to))
  wet = @wet_pipes(enclosing)
  @valves_where(link => wet.has(link.from) != wet.has(link.to))
}

pub fn Pipework.valves(self) -> Set<Text> { @valves_where(_ => true) }

fn Pipework.valves_where(self, test: fn(Link) -> Bool) -> Set<Text> {
  var names = Set<Text>()
  for link in @links {
    if link.valve is some(name) and test(link) { names.add(name) }
  }

  names
}

pub fn Pipework.find_pipe(self, name: Str) -> PipeId? {
  @pipes.find_where(pipe => pipe.name == name)
}
