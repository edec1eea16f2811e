// The plumbers' apps, which know only the lines that they were sent. `who` is a plumber's position.
import ../feed { Feed }
import ../screen { Order, Screen }
import ../state { Login, State }

pub data Answer { who: Int, login: Login, order: Text, position: Text }

pub data App {
  feed: Feed = Feed.new(),
  screen: Screen = Screen {},
  unreplied: List<Answer> = [],  // the answers that the app has sent, and has had no reply to
}

pub fn App.catch_up(edit self, state: State, plumber: Str) {
  news = @feed.advance(state.notices_for(plumber))
  for line in news.lines() { @screen.hear(line) }
}

pub data Plumber {
  name: Text,
  login: Login,
  app: App = App {},
  slow_app: App = App {},  // It misses most states, as a busy connection does.
}

pub fn Plumber.screen(self) -> read Screen { @app.screen }

pub data Apps {
  plumbers: List<Plumber> = [],
  in_transit: List<Answer> = [],  // These may arrive even after their app has reconnected.
}

pub fn Apps.screen(self, who: Int) -> read Screen { @plumbers[who].screen() }

// A plumber doesn't touch a valve after answering its order.
pub fn Apps.orders_to_do(self, who: Int) -> List<Text> {
  app = @plumbers[who].app
  app.screen.orders.keys().filter(order => not app.unreplied.any(answer => answer.order == order))
}

// Each call's plan, as its plumber sees it.
pub fn Apps.plans(self) -> List<(Text, List<Text>)> {
  @plumbers.flat_map(plumber => plumber.screen().plans.map((call, plan) => ("{call}", copy plan)))
}

// Each call that shows an alarm, and its pipe.
pub fn Apps.alarms(self) -> List<(Text, Text)> {
  @plumbers.flat_map(plumber => plumber.screen().alarms.map((call, pipe) => ("{call}", "{pipe}")))
}

pub fn Apps.orders(self) -> List<Order> {
  @plumbers.flat_map(plumber => plumber.screen().orders.values())
}

pub fn Apps.is_idle(self) -> Bool { @plumbers.all(plumber => plumber.screen().calls.is_empty()) }

pub fn Apps.is_under_way(self, call: Str) -> Bool {
  @plumbers.any(plumber => plumber.screen().calls.get(call) is some(shown) and shown.0 != "ENDED")
}
