fn command_in(line: Str) -> Command? {
  some(:command(command)) = parse_request(line) else return none
  command
}

test command_in {
  "REPAIR riser"      => :repair("riser")
  "ANSWER 12 closed"  => :answer(12, :closed)
  "ANSWER 12 open"    => :answer(12, :open)
  "ANSWER 12 stuck"   => :answer(12, :stuck)
  "ANSWER 12 passing" => :answer(12, :passing)
  "ANSWER 12 jammed"  => :answer(12, :jammed)
  "END 12"            => :end(12)
  "CANCEL 12"         => :end(12)
  "AVOID 12 main"     => :avoid(12, "main")
  "NARROW 12"         => :narrow(12)
  "PASSING main"      => :passing("main")
  "FREED main"        => :free("main")
  "RETRY main"        => :retry("main")
}

expect parse_request("LOAD 20000") == :load(20_000)
expect parse_request("REPLACE 12 20000") == :replace(12, 20_000)

// Nothing is guessed, and a number that's too large doesn't wrap round to a real order's.
test "a line that's nearly a request isn't one" {
  line = each(
    "ANSWER 1",
    "ANSWER 1 close",
    "ANSWER 1 closed not",
    "ANSWER 1x closed",
    "ANSWER -1 closed",
    "ANSWER 18446744073709551617 closed",
    "END",
    "END 1 2",
    "END 9223372036854775808",
    "AVOID 1",
    "NARROW",
    "NARROW 1 main",
    "PASSING",
    "PASSING main 2",
    "RETRY",
    "REPAIR riser 2",
    "REPLACE 7",
    "REPLACE -1 7",
    "REPLACE 18446744073709551617 7",
    "REPLACE 1 20001",
  )
  expect parse_request(line) is none
}
