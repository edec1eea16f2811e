import random
import ./drawing
import ./model
import ./samples { ring }

fn valves(names: Str) -> Set<Text> { Set.of(names.words().map(name => "{name}")) }

fn dry(shut: Str) -> Text { drawing.parse(ring).dry_apartments(valves(shut)).join(" ") }

// Water takes the other way round a loop, and comes from the other tank.
expect dry("") == ""
expect dry("ab cd") == ""
expect dry("w ab") == ""

expect dry("ab bc") == "1B"
expect dry("ad cd") == "1D 1S"
expect dry("w bc cd") == "1A 1B 1D 1S"
expect dry("w e") == "1A 1B 1C 1D 1S"

fn plan_in(lines: [Text], pipe: Str, unusable: Str) -> Text {
  pipework = drawing.parse(lines)
  id = pipework.find_pipe(pipe) else panic("no such pipe")
  pipework.plan(id, valves(unusable))?.keys().join(" ") else "blocked"
}

// The nearest valves, apart from `ds`, which only leads to a dead end.
expect plan_in(ring, "b", "") == "ab bc"
expect plan_in(ring, "d", "") == "cd ad"
expect plan_in(ring, "d", "ds") == "cd ad"
expect plan_in(ring, "spur", "") == "ds"

// A plan widens past each valve that it can't use, until it meets a tank.
expect plan_in(ring, "b", "ab") == "w bc ad"
expect plan_in(ring, "b", "ab bc") == "w e"
expect plan_in(ring, "b", "ab w") == "blocked"
expect plan_in(ring, "west", "") == "blocked"

test "a plan looks past joints, and closes both a valve and its bypass" {
  lines: List<Text> = [
    "TANK t", "PIPE p", "PIPE q", "VALVE main t p", "VALVE bypass p t", "JOINT q p",
    "VALVE idle p q",
  ]
  expect plan_in(lines, "q", "") == "main bypass"
  expect plan_in(lines + ["JOINT t p"], "q", "") == "blocked"
}

test "a plan is the best of all the sets of valves that would do" (seed: u32) {
  var rng = random.new(seed)
  tower = model.random_tower(edit rng)
  pipe = tower.pipes[rng.below(tower.pipes.size)]
  unusable = tower.valves().filter(_ => rng.below(4) == 0)

  best = tower.nearest_valves(pipe, unusable)?.join(" ") else "blocked"
  expect plan_in(tower.drawing(), pipe, unusable.join(" ")) == best
}
