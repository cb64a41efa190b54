// The rules on copies that are assigned, and that their host can't be told to start.
import ../app { Name }
import ../host { Host, Process }
import ../planner { Cluster }
import ../views
import ./change { Change }
import ./room { could_bring_companions, group_on, is_within }
import ./terms {
  apps_of, could_start, counted_copies, has_companions, held_on, is_blocked, is_current,
  is_only_copy_of_companion, outdated_on, reachable_hosts, staying_on, unplaced_apps,
}

// What a developer is shown as starting is just what the hosts are told to start.
pub fn expect_starting_copies_told(cluster: Cluster) {
  var told = List<Process>()
  for _, host in cluster.hosts {
    starts = host.to_start()
    for process in host.processes {
      expect (views.status(host, process) is :starting) == starts.has(process)
    }

    told += starts
  }

  for name, counts in views.counts_by_app(cluster.apps, cluster.hosts) {
    expect counts.starting == counted_copies(cluster, Name(name)).count(it => told.has(it))
  }
}

// A blocked copy that nothing needs doesn't stay while another host could start it at once. One on
// a draining host is left to the drain.
pub fn expect_no_copy_stranded(cluster: Cluster) {
  unplaced = unplaced_apps(cluster)
  for _, host in cluster.hosts {
    for process in host.processes {
      app = process.template.app
      if not is_blocked(host, process) or host.is_draining { continue }
      if is_only_copy_of_companion(host, app) { continue }
      for _, other in cluster.hosts {
        expect not could_start_at_once(cluster, other, app, unplaced)
          or would_be_blocked_again(cluster, process, host, other)
      }
    }
  }
}

// A copy is stopped as blocked only if it couldn't start. Each such has a replacement that has
// started, unless that waits with a follower.
pub fn expect_truly_blocked(change: Change, host: Str, process: Process) {
  app = process.template.app
  was = change.as_it_was(host, process)
  expect not was.is_running
  expect is_blocked(change.before.hosts[host], was)
    or not could_start(change.after.hosts[host], process)
    or change.may_have_spared_its_blocker(host, app)

  replacements = reachable_hosts(change.after).sum(other => {
    is_followed = staying_on(change.after, other).any(it => it.template.companions.has(app))
    change.arrivals(other)
      .count(it => it.template.app == app and (it.stage is :active or is_followed))
  })

  expect change.stopped_alike(process).size <= replacements
}

// It needs room beside all that's there, even what's stopping, and no companion that has to wait.
fn could_start_at_once(cluster: Cluster, host: Host, name: Name, available: [Name]) -> Bool {
  if not could_bring_companions(cluster, host, name, available) { return false }
  group = group_on(cluster, host, name) else panic("it could bring them")
  ready =
    apps_of(group + host.processes.filter(it => it.stage is :active and not is_blocked(host, it)))
  is_within(group + host.processes, host.offer) and apps_of(group).all(app => {
    has_companions(cluster, app, ready)
      and not host.processes.any(
        it => it.template.avoid.has(app) or cluster.apps[app].avoid.has(it.template.app)
      )
  })
}

// ---- Exceptions ----

// If it left, a waiting copy could displace its companion's replacement. That update would then go
// on, and keep it from starting on the other host too.
fn would_be_blocked_again(cluster: Cluster, process: Process, host: Host, other: Host) -> Bool {
  companions = process.template.companions
  is_next = companions.any(
    it => not outdated_on(cluster, other, it).is_empty() and not held_on(host, it).is_empty()
  )

  is_next and unplaced_apps(cluster).any(it => companions.any(companion => {
    cluster.apps[it].priority > cluster.apps[companion].priority
  }))
}

// The plan's own update of a companion may be what blocked it, and be called off once it has left.
fn Change.may_have_spared_its_blocker(self, host: Str, app: Name) -> Bool {
  @undisturbed(host).any(it => @depends(app, it.template.app) and not is_current(@after, it))
}
