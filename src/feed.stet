// Turns notices into lines, and sends each connection only what's new to it.
import ./notices { Notice }

pub type Feed {
  // The notices that the app is showing.
  lines: Set<Text> = Set(),

  // For each call, order or wait that they're about, the line to send when it's over.
  endings: Set<Text> = Set(),
}

pub fn Feed.new() -> Feed { Feed {} }

// Returns the lines that bring the app up to date. Endings come first.
pub fn Feed.advance(edit self, notices: [Notice]) -> Text {
  lines = Set.of(notices.map(line_for))
  endings = Set.of(notices.filter_map(ending_for))
  var news = ""
  for ending in @endings {
    if not endings.has(ending) { news.add("{ending}\n") }
  }

  for line in lines {
    if not @lines.has(line) { news.add("{line}\n") }
  }

  self = Feed { lines, endings }
  news
}

fn line_for(notice: Notice) -> Text {
  match notice {
    :drawing(number) => "DRAWING {number}"
    :closing(call, pipe) => "CLOSING {call} {pipe}"
    :isolated(call, pipe) => "ISOLATED {call} {pipe}"
    :blocked(call, pipe) => "BLOCKED {call} {pipe}"
    :ended(call, pipe) => "ENDED {call} {pipe}"
    :alarm(call, pipe) => "ALARM {call} {pipe}"
    :plan(call, valves) => listing("PLAN {call}", valves)
    :affects(call, apartments) => listing("AFFECTS {call}", apartments)
    :close(call, order, valve) => "CLOSE {call} {order} {valve}"
    :reopen(call, order, valve) => "REOPEN {call} {order} {valve}"
    :halt(call, order, valve) => "HALT {call} {order} {valve}"
    :waiting(call, valve, plumber) => "WAITING {call} {valve} {as_word(plumber)}"
    :stuck(valves) => listing("STUCK", valves)
    :jammed(valves) => listing("JAMMED", valves)
    :dry(apartments) => listing("DRY", apartments)
    :forecast(apartments) => listing("FORECAST", apartments)
  }
}

fn ending_for(notice: Notice) -> Text? {
  match notice {
    :closing(call, _) | :isolated(call, _) | :blocked(call, _) | :ended(call, _) =>
      "FINISHED {call}"
    :close(call, order, _) | :reopen(call, order, _) | :halt(call, order, _) =>
      "ANSWERED {call} {order}"
    :waiting(call, valve, _) => "CLEARED {call} {valve}"
    :alarm(_, _) => none  // The call's next ISOLATED, ENDED or FINISHED ends it.
    :drawing(_) | :plan(_, _) | :affects(_, _) | :stuck(_) | :jammed(_) | :dry(_) | :forecast(_) =>
      none
  }
}

// Unlike a drawing's names, a plumber's can be almost any text.
fn as_word(name: Str) -> Text {
  var word = ""
  for c in name.chars {
    word.push_char(if c.is_space() or c.is_unsafe_to_print() { '_' } else { c })
  }

  word
}

fn listing(take line: Text, names: [Text]) -> Text {
  for name in names { line.add(" {name}") }
  line
}
