// The requests that an app sends. Each is one line of words.
import ./drawing
import ./works { CallId, OrderId, Position }

pub type Command =
  | repair(pipe: Text)
  | answer(order: OrderId, position: Position)
  | end(call: CallId)
  | avoid(call: CallId, valve: Text)
  | narrow(call: CallId)
  | passing(valve: Text)
  | free(valve: Text)
  | retry(valve: Text)

pub type Request =
  | ping
  | load(line_count: Int)
  | replace(number: Int, line_count: Int)
  | command(Command)

// Returns the token from a connection's first line.
pub fn parse_hello(line: [u8]) -> Text? {
  ["HELLO", token] = (try line.utf8()).words().list() else return none
  token
}

pub fn parse_request(line: [u8]) -> Request? {
  match (try line.utf8()).words().list() {
    ["PING"] => :ping
    ["LOAD", count] => :load(try parse_line_count(count))
    ["REPLACE", number, count] => :replace(try parse_number(number), try parse_line_count(count))
    words => :command(try parse_command(words))
  }
}

fn parse_command(words: [Str]) -> Command? {
  match words {
    ["REPAIR", pipe] => :repair(pipe)
    ["ANSWER", order, position] =>
      :answer(try parse_number(order), try Position.from_name(position))
    ["END" | "CANCEL", call] => :end(try parse_number(call))
    ["AVOID", call, valve] => :avoid(try parse_number(call), valve)
    ["NARROW", call] => :narrow(try parse_number(call))
    ["PASSING", valve] => :passing(valve)
    ["FREED", valve] => :free(valve)
    ["RETRY", valve] => :retry(valve)
    else => none
  }
}

fn parse_line_count(word: Str) -> Int? {
  count = try parse_number(word)
  if count <= drawing.max_lines { count } else { none }
}

fn parse_number(word: Str) -> Int? { Int.of(try word.parse_digits(10)) }
