// The rules on copies that are assigned, and that their host can't be told to start.
import ../app { Name }
import ../host { Host, Process }
import ../planner { Cluster }
import ../views
import ./room { could_bring_companions, group_on, is_within }
import ./terms {
  apps_of, counted_copies, has_companions, held_on, is_blocked, is_only_copy_of_companion,
  outdated_on, unplaced_apps,
}

// What a developer is shown as starting is just what the hosts are told to start.
pub fn expect_starting_copies_told(cluster: Cluster) {
  var told = List<Process>()
  for _, host in cluster.hosts {
    starts = host.to_start()
    for process in host.processes {
      expect (views.status(host, process) is :starting) == starts.has(process)
    }

    told += starts
  }

  for name, counts in views.counts_by_app(cluster.apps, cluster.hosts) {
    expect counts.starting == counted_copies(cluster, Name(name)).count(it => told.has(it))
  }
}

// A blocked copy that nothing needs doesn't stay while another host could start it at once. One on
// a draining host is left to the drain.
pub fn expect_no_copy_stranded(cluster: Cluster) {
  unplaced = unplaced_apps(cluster)
  for _, host in cluster.hosts {
    for process in host.processes {
      app = process.template.app
      if not is_blocked(host, process) or is_only_copy_of_companion(host, app) or host.is_draining {
        continue
      }

      for _, other in cluster.hosts {
        // Its move could let a waiting copy displace a companion's replacement. That update would
        // then go on, and keep it from starting there too.
        is_next = process.template.companions.any(
          it => not outdated_on(cluster, other, it).is_empty() and not held_on(host, it).is_empty()
        )
        may_displace = unplaced.any(it => process.template.companions.any(companion => {
          cluster.apps[it].priority > cluster.apps[companion].priority
        }))

        expect not could_start_at_once(cluster, other, app, unplaced) or (is_next and may_displace)
      }
    }
  }
}

// It needs room beside all that's there, even what's stopping, and no companion that has to wait.
fn could_start_at_once(cluster: Cluster, host: Host, name: Name, available: [Name]) -> Bool {
  if not could_bring_companions(cluster, host, name, available) { return false }
  group = group_on(cluster, host, name) else panic("it could bring them")
  ready =
    apps_of(group + host.processes.filter(it => it.stage is :active and not is_blocked(host, it)))
  is_within(group + host.processes, host.offer) and apps_of(group).all(app => {
    has_companions(cluster, app, ready)
      and not host.processes.any(
        it => it.template.avoid.has(app) or cluster.apps[app].avoid.has(it.template.app)
      )
  })
}
