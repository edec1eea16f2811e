test "a drawing gives its pipes, links and apartments" {
  pipework = parse([
    "TANK roof",
    "PIPE riser",
    "PIPE branch",
    "VALVE main roof riser",
    "JOINT riser branch",
    "APARTMENT 1A branch",
  ])

  expect pipework.pipes.map(pipe => pipe.is_tank) == [true, false, false]
  expect pipework.links
    == [Link { from: 0, to: 1, valve: "main" }, Link { from: 1, to: 2, valve: none }]
  expect pipework.apartments == [Apartment { name: "1A", pipe: 2 }]
}

fn fault_of(line: Str) -> Fault? {
  _ = parse(["TANK t", "PIPE p", "VALVE v t p", "APARTMENT a p", line]) catch e {
    expect e.line == 5
    return e.fault
  }

  none
}

expect fault_of("") == :syntax
expect fault_of("VALVE w t") == :syntax
expect fault_of("TANK caf\u{e9}") == :bad_name
expect fault_of("TANK {"x".repeat(33)}") == :bad_name
expect fault_of("TANK {"x".repeat(32)}") is none
expect fault_of("PIPE t") == :duplicate
expect fault_of("VALVE v p t") == :duplicate
expect fault_of("APARTMENT a t") == :duplicate
expect fault_of("APARTMENT v p") is none
expect fault_of("VALVE w p q") == :unknown_pipe
expect fault_of("APARTMENT b q") == :unknown_pipe
expect fault_of("JOINT p p") == :same_pipe
expect fault_of("PIPE q") == :unfed

test "a drawing may have 1,000 loops, counting those between tanks" {
  tanks = List.filled_by(1_001, i => "TANK t{i}")
  lines = tanks + ["PIPE p"] + List.filled_by(1_001, i => "JOINT p t{i}")
  _ = parse(lines)
  expect parse(lines + ["VALVE v p t0"]) fails BadDrawing { line: 2_004, fault: :loops }
}
