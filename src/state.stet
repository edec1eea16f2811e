// What's saved.
import server/saved_state
import server/store
import ./pipework { Pipework }

// The pipework is large and seldom changes. In a row of its own, it's only written when it does.
const drawn = "pipework"

pub type State { drawings: store.Table<Text, Frozen<Pipework>> = store.Table(max_rows: 1) }
pub State is store.Tables

pub State is saved_state.Stored {
  fn rules(_before: State, _after: State, edit _tx: saved_state.Tx) {}
}

pub const database = saved_state.Database<State>.new()

// It's empty until an app has loaded one.
pub fn State.pipework(self) -> Frozen<Pipework> { @drawings.get(drawn) else Frozen.of(Pipework {}) }

pub fn State.load(edit self, take pipework: Pipework) { @drawings.put(drawn, Frozen.of(pipework)) }
