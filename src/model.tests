// The rules in NOTES.md, written plainly and by brute force, for the random histories to test. They
// share no logic with the planner or with the audit.
import ./app { Name }
import ./explain
import ./fit { Reason }
import ./host { Host, Load, Offer, Process }
import ./planner { Cluster }

fn is_within(processes: [Process], offer: Offer, memory: Int = 0, cpu: Int = 0) -> Bool {
  processes.sum(it => it.template.memory) + memory <= offer.memory
    and processes.sum(it => it.template.cpu) + cpu <= offer.cpu
}

pub fn expect_within(processes: [Process], offer: Offer) { expect is_within(processes, offer) }

fn must_avoid(cluster: Cluster, one: Name, other: Name) -> Bool {
  cluster.apps.get(one) is some(first)
    and cluster.apps.get(other) is some(second)
    and (first.avoid.has(other) or second.avoid.has(one))
}

fn has_companions(cluster: Cluster, app: Name, present: [Name]) -> Bool {
  cluster.apps[app].share_host_with.all(companion => present.has(companion))
}

fn apps_of(processes: [Process]) -> List<Name> { processes.map(it => copy it.template.app) }

pub fn expect_right_neighbors(started: Process, running: [Process], cluster: Cluster) {
  others = apps_of(running.filter(it => it.id != started.id))
  expect not others.any(other => must_avoid(cluster, started.template.app, other))
  expect has_companions(cluster, started.template.app, others)
}

fn staying(host: Host) -> List<Process> {
  host.processes.filter(it => it.stage is not :stopping(_))
}

// Whether a copy of this size could be beside these processes.
fn could_join(
  cluster: Cluster,
  kept: [Process],
  offer: Offer,
  app: Name,
  memory: Int,
  cpu: Int,
) -> Bool {
  present = apps_of(kept) + [app]
  is_within(kept, offer, memory, cpu)
    and not kept.any(it => must_avoid(cluster, app, it.template.app))
    and present.all(each_app => has_companions(cluster, each_app, present))
}

// Lists what would stay on the host after displacing each set of lesser processes, including none.
fn ways_to_displace(cluster: Cluster, host: Host, name: Name) -> List<List<Process>> {
  var ways: List<List<Process>> = [[]]
  for process in staying(host) {
    is_lesser = cluster.apps[process.template.app].priority < cluster.apps[name].priority
    keeping = ways.map(kept => kept + [process])
    ways = if is_lesser { ways + keeping } else { keeping }
  }

  ways
}

fn could_be_placed(cluster: Cluster, host: Host, name: Name) -> Bool {
  if host.contact is not :up or not host.unknown.is_empty() { return false }
  app = cluster.apps[name]
  ways_to_displace(cluster, host, name)
    .any(kept => could_join(cluster, kept, host.offer, name, app.memory, app.cpu))
}

// Each reason that a host gives for rejecting an unplaced copy has to be true.
fn expect_true_reasons(cluster: Cluster, host: Host, name: Name, reasons: [Reason]) {
  unusable: Reason? = match host.contact {
    :awaited => :host_awaited
    :lost => :host_lost
    :up => if host.unknown.is_empty() { none } else { :unknown_processes }
  }

  if unusable is some(reason) {
    expect reasons == [reason]
    return
  }

  app = cluster.apps[name]
  present = apps_of(staying(host))
  ways = ways_to_displace(cluster, host, name).filter(kept => {
    together = apps_of(kept) + [name]
    together.all(each_app => has_companions(cluster, each_app, together))
  })

  left = ways.map(kept => Load {
    memory: host.offer.memory - kept.sum(it => it.template.memory),
    cpu: host.offer.cpu - kept.sum(it => it.template.cpu),
  })

  // If it could have enough of either but not of both, it's told of each, given the other.
  has_either = left.any(it => it.memory >= app.memory) and left.any(it => it.cpu >= app.cpu)
  for reason in reasons {
    match reason {
      :missing_companions(named) =>
        expect named.apps == app.share_host_with.filter(it => not present.has(it))
      :avoided(named) => for other in named.apps {
        expect must_avoid(cluster, name, other) and ways.all(kept => apps_of(kept).has(other))
      }
      :not_enough_memory(found) => {
        most = left.filter(it => not has_either or it.cpu >= app.cpu).map(it => it.memory).max()
        expect found.obtainable == most
          and found.needed == app.memory
          and found.obtainable < app.memory
      }
      :not_enough_cpu(found) => {
        most = left.filter(it => not has_either or it.memory >= app.memory).map(it => it.cpu).max()
        expect found.obtainable == most and found.needed == app.cpu and found.obtainable < app.cpu
      }
      :awaiting_stops(stops) => expect not stops.processes.is_empty()
      else => panic("this isn't why a small host that's in use rejects a copy")
    }
  }
}

pub fn expect_no_copy_waits_in_vain(cluster: Cluster) {
  reachable = cluster.hosts.values().filter(host => host.contact is not :lost)
  placed = apps_of(reachable.flat_map(host => staying(host)))
  expect placed.all(name => cluster.apps.has(name))
  for key, app in cluster.apps {
    name = Name(key)
    count = placed.count(it => it == name)
    expect count <= app.copies
    if count < app.copies {
      expect not reachable.any(host => could_be_placed(cluster, host, name))
    }

    assigned = reachable.sum(
      host => host.processes.count(it => it.template.app == name and it.stage is :active)
    )
    waiting = explain.waiting(cluster, name)
    expect (waiting?.copies else 0) == app.copies - assigned
    if waiting is some(found) {
      expect found.hosts.map(it => copy it.host) == cluster.hosts.keys()
      for verdict in found.hosts {
        expect not verdict.reasons.is_empty()
        if count < app.copies {
          expect_true_reasons(cluster, cluster.hosts[verdict.host], name, verdict.reasons)
        }
      }
    }
  }
}

pub fn expect_fair_stops(before: Host, after: Host, cluster: Cluster) {
  for process in after.processes {
    if not before.processes.any(it => it.id == process.id and it.stage is :active) { continue }
    :stopping(:displaced(by)) = process.stage else continue
    expect cluster.apps[by].priority > cluster.apps[process.template.app].priority

    // That copy got the room, or one that's at least as important did.
    arrivals = staying(after).filter(new => not staying(before).any(it => it.id == new.id))
    expect arrivals.any(it => cluster.apps[it.template.app].priority >= cluster.apps[by].priority)
  }
}

// Whichever application came to this host next, its victims would be enough, and none too many.
pub fn expect_fewest_victims(host: Host, cluster: Cluster) {
  for name, app in cluster.apps {
    template = app.template(name)
    :displacing(victims) = fit.assess(host, template) else continue
    kept = staying(host).filter(process => not victims.has(process))
    expect could_join(cluster, kept, host.offer, template.app, app.memory, app.cpu)
    for victim in victims {
      expect cluster.apps[victim.template.app].priority < app.priority
      expect not could_join(cluster, kept + [victim], host.offer, template.app, app.memory, app.cpu)
    }
  }
}
