// The rules on emptying a draining host. Those on ending a drain are in surplus.tests.
import ../app { Name }
import ../explain
import ../host { Process }
import ../planner { Cluster }
import ./change { Change }
import ./reasons { expect_true_reason_to_stay, expect_true_reasons }
import ./room { could_be_placed, could_bring_companions }
import ./terms {
  apps_of, copies_on, counted_copies, draining_hosts, held_on, is_oldest_copy_of_companion,
  is_same_copy, moving_copies, open_hosts, reachable_hosts, staying, staying_on, unplaced_apps,
}

// A copy is stopped as drained only once a replacement of its own is running, and no follower is
// stopped for want of it.
pub fn expect_truly_drained(change: Change, host: Str, process: Process) {
  cluster = change.after
  app = process.template.app
  expect cluster.hosts[host].is_draining and process.move is not none
  stopped = reachable_hosts(cluster).flat_map(other => change.stopped(other))
  expect stopped.count(it => it.move == process.move and it.stage == process.stage) == 1
  expect copies_on(cluster, open_hosts(cluster), app)
    .any(it => it.move == process.move and it.is_running)

  expect apps_of(staying_on(cluster, host)).has(app) or not change.stopped(host).any(it => {
    it.stage is :stopping(:companion_gone) and it.template.companions == [app]
  })
}

// A drain has gone as far as it can, and what holds it up is explained.
pub fn expect_no_drain_waits_in_vain(cluster: Cluster) {
  names = cluster.apps.keys().map(name => Name(name))
  available = unplaced_apps(cluster)
    + names.filter(name => moving_copies(cluster, name).any(it => it.replacement is none))
  for name in names {
    moving = moving_copies(cluster, name)
    unplaced = moving.filter(it => it.replacement is none)
    free = unplaced.count(
      it => not it.leaving.any(process => is_oldest_copy_of_companion(cluster, process))
    )
    if free > 0 {
      expect not cluster.hosts.any((_, it) => could_bring_companions(cluster, it, name, available))
    }

    reserved = cluster.hosts.values().map(host => {
      held_on(host, name).count(process => moving.any(it => it.replacement == process))
    })

    waiting = explain.drain_waiting(cluster, name)
    expect (waiting?.copies else 0) == unplaced.size + reserved.sum()
    verdicts = copy (waiting else continue).hosts
    expect verdicts.map(it => copy it.host) == cluster.hosts.keys()
    expect verdicts.map(it => it.reserved) == reserved
    reserved_on = verdicts.filter(it => it.reserved > 0).map(it => copy cluster.hosts[it.host])
    for verdict in verdicts {
      expect not verdict.reasons.is_empty()
      host = cluster.hosts[verdict.host]
      could_go = could_be_placed(cluster, host, name)
      if could_go and not unplaced.is_empty() {
        expect verdict.reasons.last() == :moves_with_followers
      } else if unplaced.is_empty() and (verdict.reserved > 0 or could_go) {
        expect_true_reason_to_stay(cluster, host, name, verdict.reasons, reserved_on)
      } else {
        expect_true_reasons(cluster, host, name, verdict.reasons)
      }
    }
  }

  for _, host in cluster.hosts {
    if not host.is_draining { continue }
    holders = names.filter(name => {
      apps_of(staying(host)).has(name) and explain.drain_waiting(cluster, name) is not none
    })

    expect explain.held_by(cluster, host) == holders.sorted().map(name => Text(name))
    expect (host.drain() == :drained) == (host.processes.size + host.unknown.size == 0)
  }
}

// A draining host gets nothing new. It keeps a reservation, an earlier replacement or a copy whose
// replacement is running only for a follower's sake.
pub fn expect_draining_hosts_left(change: Change) {
  for name, host in change.after.hosts {
    if not host.is_draining { continue }
    expect host.processes.all(it => change.before.hosts[name].process(it.id) is not none)
    if host.contact is :lost { continue }
    for process in staying(host) {
      app = process.template.app
      if staying(host).any(it => it.template.companions.has(app)) { continue }
      expect process.stage is :active and counted_copies(change.after, app).has(process)
    }
  }
}

// A companion that's needed on its draining host gets a replacement only beside a follower. That
// can be seen only if nothing may displace the follower in the same plan.
pub fn expect_needed_companions_brought(change: Change) {
  if Set.of(change.after.apps.values().map(it => it.priority)).size > 1 { return }
  for key, _ in change.after.apps {
    name = Name(key)
    for moving in moving_copies(change.after, name) {
      replacement = copy (moving.replacement else continue)
      is_new = change.before.hosts.all((_, host) => {
        host.is_draining or not host.processes.any(it => is_same_copy(it, replacement))
      })

      was_needed = draining_hosts(change.after).any(host => {
        copies_on(change.after, [copy host], name) == moving.leaving[..1]
          and change.undisturbed(host).any(it => it.template.companions.has(name))
      })

      expect not (is_new and was_needed) or change.after.hosts.any((host_name, host) => {
        host.processes.has(replacement)
          and (staying(host).any(it => it.template.companions.has(name))
            or change.has_spared_any(host_name))
      })
    }
  }
}

// ---- Exceptions ----

// A process that's spared on the host may have taken the follower's room.
fn Change.has_spared_any(self, host: Str) -> Bool {
  @arrivals(host).any(it => @before.hosts[host].process(it.id) is not none)
}
