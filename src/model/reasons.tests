// The rules on what a host may say of a copy that's waiting.
import ../app { Name }
import ../explain
import ../fit { Reason }
import ../host { Host, Load, Process }
import ../planner { Cluster }
import ../views
import ./room { could_be_placed, could_join, ways_to_displace }
import ./terms {
  apps_of, count_copies, counted_copies, has_companions, held_on, is_only_copy_of_companion,
  must_avoid, staying,
}

// Each copy that has no place, or has to wait for its place, is counted as waiting. Every host then
// gives true reasons.
pub fn expect_waiting_copies_explained(cluster: Cluster) {
  reachable = cluster.hosts.values().filter(host => host.contact is not :lost)
  for key, app in cluster.apps {
    name = Name(key)
    unplaced = app.copies - count_copies(cluster, name)
    held_up = unplaced + reachable.sum(host => waiting_on(cluster, host, name).size)
    reserved_on = reachable.filter(host => not waiting_on(cluster, host, name).is_empty())
    waiting = explain.waiting(cluster, name)
    expect (waiting?.copies else 0) == held_up
    expect views.counts_by_app(cluster.apps, cluster.hosts)[name].waiting == held_up
    verdicts = copy (waiting else continue).hosts
    expect verdicts.map(it => copy it.host) == cluster.hosts.keys()
    for verdict in verdicts {
      expect not verdict.reasons.is_empty()
      host = cluster.hosts[verdict.host]
      expect verdict.reserved == waiting_on(cluster, host, name).size
      if unplaced == 0 and (verdict.reserved > 0 or could_be_placed(cluster, host, name)) {
        expect_true_reason_to_stay(cluster, host, name, verdict.reasons, reserved_on)
      } else {
        expect_true_reasons(cluster, host, name, verdict.reasons)
      }
    }
  }
}

// Each reason that a host gives for rejecting an unplaced copy has to be true.
pub fn expect_true_reasons(cluster: Cluster, host: Host, name: Name, reasons: [Reason]) {
  unusable: Reason? = match host.contact {
    _ if host.is_draining => :host_draining
    :awaited => :host_awaited
    :lost => :host_lost
    :up => if host.unknown.is_empty() { none } else { :unknown_processes }
  }

  if unusable is some(reason) {
    // A companion keeps its reservation on a draining host.
    holds_room = host.is_draining and reasons.size == 2 and not held_on(host, name).is_empty()
    expect reasons
      == if holds_room {
        [:awaiting_stops(fit.Stops { processes: host.to_stop() }), reason]
      } else {
        [reason]
      }

    return
  }

  app = cluster.apps[name]
  present = apps_of(staying(host))
  ways = ways_to_displace(cluster, host, name).filter(kept => {
    together = apps_of(kept) + [name]
    together.all(each_app => has_companions(cluster, each_app, together))
  })

  left = ways.map(kept => Load {
    memory: host.offer.memory - kept.sum(it => it.template.memory),
    cpu: host.offer.cpu - kept.sum(it => it.template.cpu),
  })

  // If it could have enough of either but not of both, it's told of each, given the other.
  has_either = left.any(it => it.memory >= app.memory) and left.any(it => it.cpu >= app.cpu)
  for reason in reasons {
    match reason {
      :missing_companions(named) =>
        expect named.apps == app.share_host_with.filter(it => not present.has(it))
      :avoided(named) => for other in named.apps {
        expect must_avoid(cluster, name, other) and ways.all(kept => apps_of(kept).has(other))
      }
      :not_enough_memory(found) => {
        most = left.filter(it => not has_either or it.cpu >= app.cpu).map(it => it.memory).max()
        expect found.obtainable == most
          and found.needed == app.memory
          and found.obtainable < app.memory
      }
      :not_enough_cpu(found) => {
        most = left.filter(it => not has_either or it.memory >= app.memory).map(it => it.cpu).max()
        expect found.obtainable == most and found.needed == app.cpu and found.obtainable < app.cpu
      }
      :awaiting_stops(stops) => expect not stops.processes.is_empty()
      else => panic("this isn't why a small host that's in use rejects a copy")
    }
  }
}

// So does the reason that a host which could take a copy gives, when all that wait are reserved.
// They wait on the hosts in `reserved_on`.
pub fn expect_true_reason_to_stay(
  cluster: Cluster,
  host: Host,
  name: Name,
  reasons: [Reason],
  reserved_on: [Host],
) {
  app = cluster.apps[name]
  has_room = could_join(cluster, staying(host), host.offer, name, app.memory, app.cpu)
  is_needed = reserved_on.all(other => is_only_copy_of_companion(other, name))
  match reasons {
    [:host_draining] => expect host.is_draining
    [:unknown_processes] => expect not host.unknown.is_empty()
    [:awaiting_stops(stops)] => {
      expect not stops.processes.is_empty() and (has_room or reserved_on.has(host))
    }
    [:would_displace] => expect not has_room
    [:needed_where_reserved] => expect has_room and is_needed
    [:reserved_elsewhere] => expect has_room and not is_needed
    else => panic("this isn't why a copy stays where it's reserved")
  }
}

// The processes that have to wait for their place there, and count as the application's copies.
fn waiting_on(cluster: Cluster, host: Host, app: Name) -> List<Process> {
  held_on(host, app).filter(it => counted_copies(cluster, app).has(it))
}
