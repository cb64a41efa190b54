// The stored data, and the rules that every change to it has to pass.
import server/saved_state { Tx }
import server/store
import ./app { App }
import ./host { Host }
import ./ids { Ids }
import ./planner { Cluster }

// When a host last checked in. It's kept apart from the Host, which is large and seldom changes.
pub data Pulse { heard_at: Moment, rounds_since: Int }

pub type State {
  pub apps: store.Table<Text, App> = store.Table(),      // by name
  pub hosts: store.Table<Text, Host> = store.Table(),    // by name
  pub pulses: store.Table<Text, Pulse> = store.Table(),  // by the host's name
}

pub State is store.Tables

pub const database = saved_state.Database<State>.new()

pub fn State.cluster(self) -> Cluster {
  Cluster { apps: @apps.all().to_map(), hosts: @hosts.all().to_map() }
}

// Call this in each change that could alter where copies should run, with the State as it was
// when the change began.
pub fn State.replan(edit self, before: State, edit tx: Tx) {
  var cluster = @cluster(), ids = Ids(tx.new_id())
  cluster.plan(before.cluster(), edit ids)
  for name, host in cluster.hosts {
    if @hosts.read(name, saved => saved == host) != some(true) { @hosts.put(name, host) }
  }
}

pub State is saved_state.Stored {
  keeps_jobs = true

  fn rules(before: State, after: State, edit tx: Tx) {
    // A new table won't compile until it's listed here.
    State { apps: _, hosts, pulses: _ } = after

    only_by_host = hosts.all_changes(before.hosts, (name, old_host, new_host) => {
      was = old_host else return true
      now = new_host else return true
      name == tx.user_id or still_holds_all(was, now)
    })

    tx.guard_rule("only a process's own host frees its resources", only_by_host)
  }
}

fn still_holds_all(before: Host, after: Host) -> Bool {
  held =
    Set.of(after.processes.filter_map(it => if it.is_assigned() { some(it.id[..]) } else { none }))
  before.processes.all(process => not process.is_assigned() or held.has(process.id))
}
