import ./drawing
import ./samples { ring }

fn valves(names: Str) -> Set<Text> { Set.of(names.words().map(name => "{name}")) }

fn dry(shut: Str) -> Text { drawing.parse(ring).dry_apartments(valves(shut)).join(" ") }

// Water takes the other way round a loop, and comes from the other tank.
expect dry("") == ""
expect dry("ab cd") == ""
expect dry("w ab") == ""

expect dry("ab bc") == "1B"
expect dry("ad cd") == "1D 1S"
expect dry("w bc cd") == "1A 1B 1D 1S"
expect dry("w e") == "1A 1B 1C 1D 1S"
