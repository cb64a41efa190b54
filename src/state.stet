// The stored data, and the rules that every change to it has to pass.
import server/saved_state { Tx }
import server/store
import ./app { App }
import ./host { Host }
import ./ids { Ids }
import ./planner { Cluster }

pub type State {
  pub apps: store.Table<Text, App> = store.Table(),    // by name
  pub hosts: store.Table<Text, Host> = store.Table(),  // by name
}

pub State is store.Tables

pub const database = saved_state.Database<State>.new()

pub fn State.cluster(self) -> Cluster {
  Cluster { apps: @apps.all().to_map(), hosts: @hosts.all().to_map() }
}

// Call this in each change that could alter where copies should run.
pub fn State.replan(edit self, edit tx: Tx) {
  var cluster = @cluster(), ids = Ids(tx.new_id())
  cluster.plan(edit ids)
  for name, host in cluster.hosts {
    if @hosts.read(name, saved => saved == host) != some(true) { @hosts.put(name, host) }
  }
}

pub State is saved_state.Stored {
  fn rules(_before: State, after: State, edit _tx: Tx) {
    // A new table won't compile until it's listed here.
    State { apps: _, hosts: _ } = after
  }
}
