// A plumber's app, written from README.md's table of notices. It knows only the lines that it was
// sent. Calls and orders are keyed by their numbers, as text.

pub data Order { call: Text, valve: Text, verb: Text }

pub data Screen {
  drawing: Text? = none,
  calls: Map<Text, (Text, Text)> = Map(),  // each one's status and pipe
  alarms: Map<Text, Text> = Map(),         // each one's pipe
  plans: Map<Text, List<Text>> = Map(),
  affected: Map<Text, List<Text>> = Map(),
  orders: Map<Text, Order> = Map(),
  waits: Map<(Text, Text), Text> = Map(),  // the plumber that each call waits for, at each valve
  lists: Map<Text, List<Text>> = Map(),
}

pub fn Screen.hear(edit self, line: Str) {
  words = line.words().map(word => "{word}")
  match line.words().list() {
    ["DRAWING", number] => @drawing = "{number}"
    ["CLOSING" | "ISOLATED", call, pipe] => @calls[call] = (words[0], "{pipe}")
    ["ALARM", call, pipe] => @alarms[call] = pipe
    ["BLOCKED" | "ENDED", call, pipe] => {
      @calls[call] = (words[0], "{pipe}")
      @forget_plan(call)
    }
    ["FINISHED", call] => {
      expect @calls.swap_remove(call) is not none
      @forget_plan(call)
    }
    ["PLAN", call, ..] => @plans[call] = words[2..]
    ["AFFECTS", call, ..] => @affected[call] = words[2..]
    ["CLOSE" | "REOPEN" | "HALT", call, order, valve] => @orders[order] = Order {
      call,
      valve,
      verb: words[0],
    }
    ["ANSWERED", call, order] => expect @orders.swap_remove(order)?.call == call
    ["WAITING", call, valve, plumber] => @waits[("{call}", "{valve}")] = plumber
    ["CLEARED", call, valve] => expect @waits.swap_remove(("{call}", "{valve}")) is not none
    ["STUCK" | "JAMMED" | "DRY" | "FORECAST", ..] => @lists[words[0]] = words[1..]
    else => panic("not a notice")
  }

  if words[0] is "ISOLATED" | "ENDED" | "FINISHED" { @alarms.swap_remove(words[1]) }
}

fn Screen.forget_plan(edit self, call: Str) {
  @plans.swap_remove(call)
  @affected.swap_remove(call)
}
