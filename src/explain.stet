// Explains why copies are waiting. It asks the function that the planner asks, so the two agree.
import json { Json }
import ./app { Template }
import ./fit { Reason, Stops }
import ./host { Host }
import ./neighbors
import ./planner { Cluster }

// An application's waiting copies are alike, so one list of hosts explains them all.
pub data Waiting is Json { copies: Int, hosts: List<Verdict> }

// `reserved` is how many of the waiting copies have been promised room on this host.
pub data Verdict { host: Text, reserved: Int, reasons: List<Reason> }

// Returns none if no copy of the application is waiting.
pub fn waiting(cluster: Cluster, name: Str) -> Waiting? {
  app = cluster.apps[name]
  template = app.template(name)
  unplaced = app.copies - (cluster.placed_copies().get(name) else 0)
  is_needed = cluster.hosts.all((_, host) => host.processes.all(it => {
    it.template.app != name or not host.keeps_waiting(it) or neighbors.is_needed(host, it)
  }))

  hosts = cluster.hosts.map((host_name, host) => {
    reserved = host.processes.count(it => it.template.app == name and host.keeps_waiting(it))
    Verdict {
      host: host_name,
      reserved,
      reasons: reasons(host, template, reserved, unplaced, is_needed),
    }
  })

  copies = unplaced + hosts.sum(verdict => verdict.reserved)
  if copies == 0 { none } else { Waiting { copies, hosts } }
}

pub data UpdateWaiting is Json { hosts: List<Verdict> }

pub fn update_waiting(_cluster: Cluster, _name: Str) -> UpdateWaiting? { none }

// `is_needed` is whether a follower needs each waiting copy that has a place.
fn reasons(
  host: Host,
  template: Template,
  reserved: Int,
  unplaced: Int,
  is_needed: Bool,
) -> List<Reason> {
  awaiting: Reason = :awaiting_stops(Stops { processes: host.to_stop() })
  holds_room = reserved > 0 and host.is_available()
  if holds_room and unplaced == 0 { return [awaiting] }
  match fit.assess(host, template) {
    :rejected(found) => if holds_room { [awaiting] + found } else { found }

    // The planner would have put an unplaced copy here, so all that wait have room reserved.
    :after_stops => [awaiting]
    :displacing(_) => [:would_displace]
    :now => if is_needed { [:needed_where_reserved] } else { [:reserved_elsewhere] }
  }
}
