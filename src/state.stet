// The stored data, and the rules that every change to it has to pass.
import server/saved_state { Tx }
import server/store
import ./app { App }

pub type State {
  pub apps: store.Table<Text, App> = store.Table(),  // by name
}

pub State is store.Tables

pub const database = saved_state.Database<State>.new()

pub State is saved_state.Stored {
  fn rules(_before: State, after: State, edit _tx: Tx) {
    // A new table won't compile until it's listed here.
    State { apps: _ } = after
  }
}
