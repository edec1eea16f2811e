// A slow, plain model of a tower, written from the spec. It calls none of the server's code.
import random

pub data Link { ends: (Text, Text), valve: Text? }

// Every pipe has one apartment, which is named after it.
pub data Tower { tanks: List<Text>, pipes: List<Text>, links: List<Link> }

// Makes a small tower with loops, dead ends, joints and parallel valves. In a tall one, each pipe
// hangs from the last, so that many valves stand behind others.
pub fn random_tower(edit rng: random.Rng, is_tall: Bool = false) -> Tower {
  tanks = List.filled_by(1 + rng.below(2), i => "t{i}")
  pipes = List.filled_by(if is_tall { 7 } else { 2 + rng.below(6) }, i => "p{i}")
  places = tanks + pipes

  // Each pipe hangs from an earlier place, so all are fed.
  var pairs = List<(Int, Int)>()
  for i in tanks.size..places.size {
    pairs.push((if is_tall { i - 1 } else { rng.below(i) }, i))
  }

  for _ in 0..rng.below(5) { pairs.push((rng.below(places.size), rng.below(places.size))) }

  var links = List<Link>()
  for i, (a, b) in pairs {
    valve: Text? = if rng.below(6) == 0 { none } else { "v{i}" }
    if a != b { links.push(Link { ends: (places[a], places[b]), valve }) }
  }

  Tower { tanks, pipes, links }
}

pub fn Tower.valves(self) -> List<Text> { @links.filter_map(link => link.valve) }

pub fn Tower.drawing(self) -> List<Text> {
  links = @links.map(link => {
    (a, b) = link.ends
    if link.valve is some(name) { "VALVE {name} {a} {b}" } else { "JOINT {a} {b}" }
  })

  places = @tanks.map(name => "TANK {name}") + @pipes.map(name => "PIPE {name}")
  places + links + @pipes.map(name => "APARTMENT {name} {name}")
}

// Lets water seep through every link, as many times as a path could be long.
pub fn Tower.dry_pipes(self, closed: [Text]) -> List<Text> {
  var wet = copy @tanks
  for _ in @pipes {
    for link in @links {
      (a, b) = link.ends
      if link.valve is some(name) and closed.has(name) { continue }
      if wet.has(a) or wet.has(b) {
        wet.push_unique(a)
        wet.push_unique(b)
      }
    }
  }

  @pipes.filter(pipe => not wet.has(pipe))
}

// Tries every set of usable valves. Of those that leave the pipe dry, the nearest is the one that
// leaves the fewest pipes dry, and has no valve to spare.
pub fn Tower.nearest_valves(self, pipe: Str, unusable: [Text]) -> List<Text>? {
  var choices: List<List<Text>> = [[]]
  for name in @valves() {
    if not unusable.has(name) { choices.append(choices.map(choice => choice + [name])) }
  }

  isolating = choices.filter(choice => @dry_pipes(choice).has(pipe))
  try isolating.min_by(choice => (@dry_pipes(choice).size, choice.size))
}
