// The rules on replacing outdated copies.
import ../app { Name }
import ../explain
import ../fit { Reason }
import ../host { Host, Process }
import ../planner { Cluster }
import ./change { Change }
import ./reasons { expect_true_reasons }
import ./room { could_be_placed }
import ./terms {
  apps_of, copies_on, count_copies, draining_hosts, is_current, moving_copies, open_hosts,
  outdated_on, reachable_hosts, staying, unplaced_apps,
}

// A copy is stopped as outdated only if it is, and one at a time.
pub fn expect_truly_updated(change: Change, host: Str, process: Process) {
  app = process.template.app
  expect change.stopped_alike(process).size == 1 and not is_current(change.after, process)
  expect_safe_update(change, app)

  // Spreading never takes a follower's last running companion to another host.
  is_followed = change.undisturbed(host).any(it => it.template.companions.has(app))
  if change.after.apps[app].spread and is_followed and process.is_running {
    others = change.undisturbed(host).filter(it => it.is_running)
      + change.stopped(host).filter(it => it.is_running and it.stage is :stopping(:displaced(_)))
    expect apps_of(others + change.arrivals(host)).has(app)
  }
}

// An old copy is stopped only once the last replacement is running, and its own has a place.
fn expect_safe_update(change: Change, app: Name) {
  hosts = reachable_hosts(change.after)
  for process in hosts.flat_map(host => change.undisturbed(host)) {
    // It's the replacement that an update goes by, if a copy on a draining host has one.
    if process.template.app != app or change.processes_of(process)[0].id != process.id { continue }
    if moving_copies(change.after, app)
        .any(it => it.leaving.has(process) and it.replacement is not none) {
      continue
    }

    if is_current(change.after, process) { expect process.is_running }
  }

  expect hosts
    .flat_map(host => change.arrivals(host))
    .any(it => it.template.app == app and is_current(change.after, it))
}

// A host remembers a copy only if its drain has cost that its place during an update, and only for
// as long as a copy is waiting.
pub fn expect_only_given_up_copies_awaited(change: Change) {
  for name, host in change.after.hosts {
    for key in Set.of(host.given_up) {
      app = Name(key)
      count = change.after.hosts.values().sum(other => other.given_up.count(it => it == key))
      expect count <= change.after.apps[app].copies - count_copies(change.after, app)
      if change.before.hosts[name].given_up.has(key) { continue }
      expect change.is_updating(app)
      expect change.ended == name
        or (host.is_draining and apps_of(change.before.hosts[name].processes).has(app))
    }
  }
}

// In a cluster that's at rest, an old copy is left only if its replacement has nowhere to go. One
// that's a companion has to be replaced on its own host.
pub fn expect_updates_done(cluster: Cluster) {
  for name, host in cluster.hosts {
    for process in host.processes {
      if is_current(cluster, process) or host.is_draining { continue }
      app = process.template.app
      if has_waiting_follower(cluster, process.template.priority) { continue }
      if awaits_replacement(cluster, app) { continue }
      var without = copy host
      without.stop(process.id, :outdated)
      expect not could_be_placed(cluster, without, app)
      if has_to_stay(cluster, host, process) { continue }
      expect not cluster.hosts.any(
        (other, it) => other != name and could_be_placed(cluster, it, app)
      )
    }
  }
}

// After a plan, an update that has no replacement on its way has stalled. Every host then has to
// give true reasons, and none is given at any other time.
pub fn expect_stalled_updates_explained(change: Change) {
  cluster = change.after
  for key, _ in cluster.apps {
    name = Name(key)
    kept = copies_on(cluster, open_hosts(cluster), name)
    copies = kept + copies_on(cluster, draining_hosts(cluster), name)
      .filter(it => is_current(cluster, it) and not kept.any(other => other.move == it.move))
    is_stalled = copies.any(it => not is_current(cluster, it))
      and (awaits_replacement(cluster, name)
        or copies.all(it => it.is_running or not is_current(cluster, it)))
    found = explain.update_waiting(cluster, name)
    expect (found is not none) == is_stalled
    verdicts = copy (found else continue).hosts
    expect verdicts.map(it => copy it.host) == cluster.hosts.keys()
    for verdict in verdicts {
      expect verdict.reserved == 0 and not verdict.reasons.is_empty()
      change.expect_true_reasons_to_stall(cluster.hosts[verdict.host], name, verdict.reasons)
    }
  }
}

fn Change.expect_true_reasons_to_stall(self, host: Host, name: Name, reasons: [Reason]) {
  cluster = @after

  // The host as each of its outdated copies would leave it, with the largest last.
  outdated = outdated_on(cluster, host, name).sorted_by(it => (it.template.memory, it.template.cpu))
  var vacated: List<Host> = [host]
  for process in outdated {
    var without = copy host
    without.stop(process.id, :outdated)
    vacated.push(without)
  }

  if not vacated.any(it => could_be_placed(cluster, it, name)) {
    return expect_true_reasons(cluster, vacated[vacated.size - 1], name, reasons)
  }

  expect (reasons == [:awaiting_replacement]) == awaits_replacement(cluster, name)
  match reasons {
    [:awaiting_replacement] => {}
    [:updated_on_own_host] => expect outdated.is_empty() and cluster.hosts.all((_, other) => {
      outdated_on(cluster, other, name).all(it => has_to_stay(cluster, other, it))
    })
    [:held_back] =>
      expect @has_greater_copy(name) or @could_be_spared(name) or @was_spared_as_replacement(name)
    else => panic("this isn't why an update doesn't use a host that has room")
  }
}

// Whether a drain has left the update waiting for a copy that has no place, or for the replacement
// of an outdated one that isn't running.
fn awaits_replacement(cluster: Cluster, app: Name) -> Bool {
  cluster.hosts.any((_, host) => host.given_up.has(app))
    or moving_copies(cluster, app).any(moving => {
      moving.replacement is none
        and moving.leaving.any(it => not it.is_running and not is_current(cluster, it))
    })
}

// Whether an outdated copy may be replaced only on its own host. That's the oldest beside a
// follower, unless they're spread. Then it's the last that's running there, if any is.
fn has_to_stay(cluster: Cluster, host: Host, process: Process) -> Bool {
  app = process.template.app
  if not staying(host).any(it => it.template.companions.has(app)) { return false }
  copies = staying(host).filter(it => it.template.app == app)
  running = copies.filter(it => it.is_running)
  if cluster.apps[app].spread and not running.is_empty() { return running == [process] }
  copies[0] == process
}

// Whether a more important copy is waiting still, or has been placed by this plan.
fn Change.has_greater_copy(self, app: Name) -> Bool {
  arrivals = apps_of(reachable_hosts(@after).flat_map(host => @arrivals(host)))
  (unplaced_apps(@after) + arrivals).any(it => @priority(it) > @priority(app))
}

fn Change.could_be_spared(self, app: Name) -> Bool {
  (@before.hosts.values() + @after.hosts.values()).any(host => {
    host.processes.any(it => it.template.app == app and it.may_resume())
  })
}

// ---- Exceptions ----

// A more important follower that's waiting might take a replacement's place.
fn has_waiting_follower(cluster: Cluster, above: Int) -> Bool {
  cluster.apps.any((name, app) => {
    app.priority > above
      and not app.share_host_with.is_empty()
      and count_copies(cluster, Name(name)) < app.copies
  })
}

// A surplus copy may be stopped, and then spared as a drain's replacement, in one plan.
fn Change.was_spared_as_replacement(self, app: Name) -> Bool {
  copies_on(@after, open_hosts(@after), app).any(it => @has_become_replacement(it))
    and count_copies(@before, app) > @after.apps[app].copies
}
