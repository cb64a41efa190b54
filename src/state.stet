// The stored data, and the rules that every change to it has to pass.
import server/saved_state { Tx }
import server/store
import ./access
import ./app { App, Template }
import ./audit { Audit }
import ./host { Host, Process, ProcessIds, still_holds }
import ./ids { Ids }
import ./planner { Cluster }

// When a host last checked in. It's kept apart from the Host, which is large and seldom changes.
pub data Pulse { heard_at: Moment, rounds_since: Int }

pub type State {
  pub apps: store.Table<Text, App> = store.Table(),      // by name
  pub hosts: store.Table<Text, Host> = store.Table(),    // by name
  pub pulses: store.Table<Text, Pulse> = store.Table(),  // by the host's name

  pub versions: store.Table<Text, Int> = store.Table(),  // "planner" is that of the last plan

  // What each host's last report listed as stopped, since the rules can't see a request.
  pub confirmed: store.Table<Text, ProcessIds, store.Unsaved> = store.Table(),
}

pub State is store.Tables

pub const database = saved_state.Database<State>.new()

pub fn State.cluster(self) -> Cluster {
  Cluster { apps: @apps.all().to_map(), hosts: @hosts.all().to_map() }
}

// Raise this if the planner may now place or move a copy that it used to leave waiting.
const planner_version = 2

// Whether this planner made the last plan, so that what it left waiting has to wait.
pub fn State.is_planned(self) -> Bool { @versions.get("planner") == planner_version }

// Call this in each change that could alter where copies should run, with the State as it was
// when the change began.
pub fn State.replan(edit self, before: State, edit tx: Tx) {
  claim every name: Text {
    match (old @hosts).row(name) {
      none => @hosts.row(name) is none
      some(was) => @hosts.row(name) is some(now) and still_holds(was, now)
    }
  }

  claim identical(self, State { ..old self, hosts: @hosts, versions: @versions })

  var cluster = @cluster(), ids = Ids(tx.new_id())
  ended = cluster.hosts.keys().first_where(name => {
    not cluster.hosts[name].is_draining and before.hosts.read(name, it => it.is_draining) == true
  })

  cluster.plan(if @is_planned() { before.cluster() } else { Cluster {} }, ended, edit ids)
  if not @is_planned() { @versions.put("planner", planner_version) }
  for name, host in cluster.hosts {
    if @hosts.read(name, saved => saved == host) != some(true) { @hosts.put(name, host) }
  }
}

pub State is saved_state.Stored {
  keeps_jobs = true

  fn rules(before: State, after: State, edit tx: Tx) {
    // A new table won't compile until it's listed here.
    State { apps, hosts, pulses, confirmed, versions: _ } = after

    only_own_news = confirmed.all_changes(before.confirmed, (name, _, stopped) => {
      stopped is none or is_from_host(tx, name)
    })
      and pulses.all_changes(before.pulses, (name, was, now) => match now {
        none => not hosts.has(name)
        some(pulse) => was?.heard_at == pulse.heard_at or is_from_host(tx, name)
      })

    kept_only_own_news = tx.keeps_rule("only a host itself checks in", only_own_news)
    proved require kept_only_own_news

    only_confirmed = hosts.all_changes(before.hosts, (name, old_host, new_host) => {
      was = old_host else return true
      now = new_host else return true
      stopped: ProcessIds = if is_from_host(tx, name) { confirmed.get(name) else [] } else { [] }
      frees_only(stopped, was, now)
    })

    kept_only_confirmed = tx.keeps_rule(
      "only its host's report of the stop frees a process's resources",
      only_confirmed,
    )
    proved require kept_only_confirmed

    only_operators = hosts.all_changes(before.hosts, (_, _, now) => {
      now is not none or tx.role >= access.operator_role
    })

    tx.guard_rule("only an operator removes a host", only_operators)

    only_if_silent = hosts.all_changes(before.hosts, (name, was, now) => {
      is_dropping = now is none and was is some(host) and not host.processes.is_empty()
      not is_dropping or (before.pulses.get(name) else return true).heard_at + 30s < tx.now
    })

    kept_only_if_silent =
      tx.keeps_rule("a host with processes is removed only after 30 silent seconds", only_if_silent)
    proved require kept_only_if_silent

    // Host's claims go by the priority and the neighbors that each process carries.
    as_declared = hosts.all_changes(before.hosts, (_, _, now) => {
      host = now else return true
      after.is_as_declared(host, _ => true)
    })
      and apps.all_changes(before.apps, (app, _, _) => {
        hosts.all().keys().all(name => {
          hosts.read(name, host => after.is_as_declared(host, it => it.template.app == app)) == true
        })
      })

    tx.guard_rule("processes carry their declared rules", as_declared)

    has_turned_spread = not apps.all_changes(before.apps, (_, was, now) => {
      not (was is some(one) and now is some(other) and one.differs_only_in_spread(other))
    })

    tx.guard_rule(
      "changing only spread changes no host",
      not has_turned_spread or hosts.all_changes(before.hosts, (_, was, now) => was == now),
    )

    // Most changes stop nothing, and needn't copy the cluster.
    if not hosts.all_changes(before.hosts, (_, was, now) => stops_nothing(was, now)) {
      guard_stops(before.cluster(), after.cluster(), edit tx)
    }
  }
}

// A lost host is brought up to date when it's back.
fn State.is_as_declared(self, host: Host, is_affected: fn(Process) -> Bool) -> Bool {
  host.contact is :lost or host.processes.all(process => {
    if not is_affected(process) { return true }
    Template { app, priority, avoid, companions, .. } = process.template
    @apps.read(
      app,
      it => priority == it.priority and avoid == it.avoid and companions == it.share_host_with,
    ) else (process.stage is :stopping(_))
  })
}

fn stops_nothing(before: Host?, after: Host?) -> Bool {
  host = after else return true
  host.processes.all(now => {
    now.stage is not :stopping(_)
      or (before is some(was)
        and was.processes.any(it => it.id == now.id and it.stage == now.stage))
  })
}

fn guard_stops(before: Cluster, after: Cluster, edit tx: Tx) {
  audit = Audit(before, after)
  tx.guard_rule("a more important copy gets its victims' room", audit.displaces_fairly())
  tx.guard_rule("only a surplus copy is stopped as not needed", audit.stops_only_surplus())
  tx.guard_rule("only a replaced copy is stopped as outdated", audit.replaces_outdated())
  tx.guard_rule("only a replaced copy is stopped as blocked", audit.replaces_blocked())
  tx.guard_rule("only a replaced copy is stopped as drained", audit.replaces_drained())
}

fn is_from_host(tx: Tx, name: Str) -> Bool { tx.role == access.host_role and tx.user_id == name }

// Whether every other assigned process is still assigned, and takes up just what it did.
fn frees_only(stopped: ProcessIds, before: Host, after: Host) -> Bool {
  before.processes.all(was => {
    was.stage is :reserved or stopped.has(was.id) or after.processes.any(now => {
      now.id == was.id
        and now.stage is not :reserved
        and now.template.memory == was.template.memory
        and now.template.cpu == was.template.cpu
    })
  })
}
