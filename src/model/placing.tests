// The rules on where copies go, and what they may displace.
import ../app { Name, Template }
import ../fit
import ../host { Host, Offer, Process }
import ../planner { Cluster }
import ./change { Change }
import ./room { could_all_join, could_bring_companions, group_on, is_within }
import ./terms {
  apps_of, copies_on, count_copies, has_companions, moving_copies, must_avoid, reachable_hosts,
  staying, staying_on, unplaced_apps,
}

pub fn expect_within(processes: [Process], offer: Offer) { expect is_within(processes, offer) }

pub fn expect_right_neighbors(started: Process, running: [Process], cluster: Cluster) {
  others = apps_of(running.filter(it => it.id != started.id))
  expect not others.any(other => must_avoid(cluster, started.template.app, other))
  expect has_companions(cluster, started.template.app, others)
}

// Every process that may be reached goes by the latest declarations, and has the right neighbors.
pub fn expect_declared_rules(cluster: Cluster) {
  for name in reachable_hosts(cluster) {
    for process in cluster.hosts[name].processes {
      app = cluster.apps.get(process.template.app) else continue
      Template { priority, avoid, companions, .. } = process.template
      expect priority == app.priority and avoid == app.avoid and companions == app.share_host_with
    }

    all = staying_on(cluster, name)
    for process in all { expect_right_neighbors(process, all, cluster) }
  }
}

// No application has too many copies, and none has too few while a host could take one.
pub fn expect_no_copy_waits_in_vain(cluster: Cluster) {
  reachable = cluster.hosts.values().filter(host => host.contact is not :lost)
  placed = apps_of(reachable.flat_map(host => staying(host)))
  expect placed.all(name => cluster.apps.has(name))
  unplaced = unplaced_apps(cluster)
  for name, app in cluster.apps { expect count_copies(cluster, Name(name)) <= app.copies }
  for name in unplaced {
    expect not reachable.any(host => could_bring_companions(cluster, host, name, unplaced))
  }
}

// Whichever application came to this host next, with the companions that it lacks there, its
// victims would be enough, and none too many.
pub fn expect_fewest_victims(host: Host, cluster: Cluster) {
  for name, app in cluster.apps {
    group = group_on(cluster, host, Name(name)) else continue
    apps = apps_of(group)
    if apps.any(one => apps.any(other => one != other and must_avoid(cluster, one, other))) {
      continue
    }

    brought = group[1..].map(it => copy it.template)
    :displacing(victims) = fit.assess(host, group[0].template, brought) else continue
    kept = staying(host).filter(process => not victims.has(process))
    expect could_all_join(cluster, kept, host.offer, group)
    for victim in victims {
      expect cluster.apps[victim.template.app].priority < app.priority
      expect not could_all_join(cluster, kept + [victim], host.offer, group)
    }
  }
}

// Whatever the stops are called, an application with no rules about neighbors ends up with fewer
// places than it had and wants only if a more important copy has come to one of them. That includes
// a place that was only reserved, which goes without a stop.
pub fn expect_no_place_stolen(change: Change) {
  hosts = reachable_hosts(change.after)
  for key, app in change.after.apps {
    if not app.avoid.is_empty() or not app.share_host_with.is_empty() { continue }
    name = Name(key)

    // A draining host's reservations are given up.
    given_up = moving_copies(change.before, name).count(it => it.leaving[0].stage is :reserved)
    had = count_copies(change.before, name) - given_up
    if count_copies(change.after, name) >= min(had, app.copies) { continue }
    expect hosts.any(host => {
      has_left = copies_on(change.before, [copy host], name)
        .any(it => not change.undisturbed(host).any(kept => kept.id == it.id))

      greater = change.arrivals(host).filter(it => change.priority(it.template.app) > app.priority)
      (has_left and (not greater.is_empty() or change.has_greater_stayed_on(host, name)))
        or has_late_follower(greater)
    })
  }
}

// ---- Exceptions ----

// A more important process that was in breach of its own rules needn't be restarted to take a
// reserved place. Nor need one whose companion was, since it would bring that back.
fn Change.has_greater_stayed_on(self, host: Str, app: Name) -> Bool {
  were_there = apps_of(staying_on(@before, host))
  @undisturbed(host).any(it => {
    @priority(it.template.app) > @priority(app) and staying_on(@after, host).any(member => {
      Template { avoid, companions, .. } = member.template
      (member.id == it.id or @depends(it.template.app, member.template.app))
        and (avoid.has(app) or companions.any(companion => not were_there.has(companion)))
    })
  })
}

// A follower can come late in a plan, and take a place that a reservation was just relocated to.
fn has_late_follower(arrivals: [Process]) -> Bool {
  arrivals.any(it => not it.template.companions.is_empty())
}
