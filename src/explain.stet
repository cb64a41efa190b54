// Explains why copies, updates and drains are waiting. So that it agrees with the planner, it asks
// `fit.assess` whether a host has room, and src/awaited.stet what an update is waiting for.
import json { Json }
import ./app { Template }
import ./fit { Reason, Stops }
import ./host { Host, Process }
import ./moves
import ./neighbors
import ./planner { Cluster, is_updated_in_place }

// An application's waiting copies are alike, so one list of hosts explains them all.
pub data Waiting is Json { copies: Int, hosts: List<Verdict> }

// `reserved` is how many of the waiting copies have been promised room on this host.
pub data Verdict { host: Text, reserved: Int, reasons: List<Reason> }

// Returns none if no copy of the application is waiting.
pub fn waiting(cluster: Cluster, name: Str) -> Waiting? {
  app = cluster.apps[name]
  template = app.template(name)
  unplaced = app.copies - (cluster.placed_copies().get(name) else 0)
  uncounted = moves.uncounted(moves.under_way(cluster.hosts))
  are_all_pinned = cluster.hosts.all((_, host) => host.processes.all(it => {
    it.template.app != name
      or not host.keeps_waiting(it)
      or uncounted.has(it.id)
      or neighbors.is_only_copy_of_companion(host, it)
  }))

  hosts = cluster.hosts.map((host_name, host) => {
    reserved = host.processes.count(
      it => it.template.app == name and host.keeps_waiting(it) and not uncounted.has(it.id)
    )
    Verdict {
      host: host_name,
      reserved,
      reasons: reasons(host, template, reserved, unplaced, are_all_pinned),
    }
  })

  copies = unplaced + hosts.sum(verdict => verdict.reserved)
  if copies == 0 { none } else { Waiting { copies, hosts } }
}

// `are_all_pinned` is whether each waiting copy that has a place is its host's only copy of a
// companion. If a host has two, it wouldn't be true to say that both are needed there.
fn reasons(
  host: Host,
  template: Template,
  reserved: Int,
  unplaced: Int,
  are_all_pinned: Bool,
) -> List<Reason> {
  awaiting: Reason = :awaiting_stops(Stops { processes: host.to_stop() })
  holds_room = reserved > 0 and host.is_available()
  if holds_room and unplaced == 0 { return [awaiting] }
  match fit.assess(host, template) {
    :rejected(found) => if holds_room { [awaiting] + found } else { found }

    // The planner would have put an unplaced copy here, so all that wait have room reserved.
    :after_stops => [awaiting]
    :displacing(_) => [:would_displace]
    :now => if are_all_pinned { [:needed_where_reserved] } else { [:reserved_elsewhere] }
  }
}

pub data UpdateWaiting is Json { hosts: List<Verdict> }

// Returns none unless an update has stalled.
pub fn update_waiting(cluster: Cluster, name: Str) -> UpdateWaiting? {
  stall = try cluster.stall(name)
  app = cluster.apps[name]
  var outdated = Map<Text, List<Process>>(), may_leave = false
  for (host, process) in stall.outdated {
    outdated.get_or_insert(host, []).push(process)
    may_leave = may_leave or not is_updated_in_place(cluster.hosts[host], process, app.spread)
  }

  template = app.template(name)
  hosts = cluster.hosts.map((host_name, host) => {
    own: [Process] = outdated.get(host_name) else []
    var reasons = obstacles_to_update(host, template, own)
    if reasons.is_empty() {
      reasons.push(why_room_is_unused(stall.awaits_replacement, may_leave or not own.is_empty()))
    }

    Verdict { host: host_name, reserved: 0, reasons }
  })

  UpdateWaiting { hosts }
}

// `may_come` is whether any outdated copy may be replaced on the host.
table why_room_is_unused(awaits_replacement: Bool, may_come: Bool) -> Reason {
  true  | _     => :awaiting_replacement
  false | true  => :held_back
  false | false => :updated_on_own_host
}

// There are none if the host has room for a replacement. `outdated` are the copies on this host.
fn obstacles_to_update(host: Host, template: Template, outdated: [Process]) -> List<Reason> {
  if outdated.is_empty() {
    return if fit.assess(host, template) is :rejected(found) { found } else { [] }
  }

  // Any one of them could be replaced, and the largest speaks for all.
  var reasons = List<Reason>()
  for process in outdated.sorted_by(it => (it.template.memory, it.template.cpu)) {
    var without = copy host
    without.stop(process.id, :outdated)
    :rejected(found) = fit.assess(without, template) else return []
    reasons = found
  }

  reasons
}

// Returns none unless a drain's replacement has no place, or has to wait for its place.
pub fn drain_waiting(cluster: Cluster, name: Str) -> Waiting? {
  var reserved_on = Map<Text, Int>(), are_all_pinned = true
  for member in waiting_replacements(cluster) {
    if member.process.template.app != name { continue }
    reserved_on.increment(member.host)
    are_all_pinned = are_all_pinned
      and neighbors.is_only_copy_of_companion(cluster.hosts[member.host], member.process)
  }

  vacancies = cluster.vacancies()
  (unplaced, free) = (vacancies.of(name).size, vacancies.free(name))
  copies = unplaced + reserved_on.values().sum()
  if copies == 0 { return none }
  template = cluster.apps[name].template(name)
  hosts = cluster.hosts.map((host_name, host) => {
    reserved = reserved_on.get(host_name) else 0
    var found = reasons(host, template, reserved, unplaced, are_all_pinned)
    if unplaced > free and fit.assess(host, template) is not :rejected(_) {
      if reserved == 0 { found.clear() }
      found.push(:moves_with_followers)
    }

    Verdict { host: host_name, reserved, reasons: found }
  })

  Waiting { copies, hosts }
}

fn waiting_replacements(cluster: Cluster) -> List<moves.Member> {
  moves.under_way(cluster.hosts)
    .filter_map((_, move) => copy move.replacement)
    .filter(it => cluster.hosts[it.host].keeps_waiting(it.process))
}

// The applications that have `drain_waiting`, and a copy on this host that isn't stopping.
pub fn held_by(cluster: Cluster, host: Host) -> List<Text> {
  vacancies = cluster.vacancies()
  reserved = Set.of(waiting_replacements(cluster).map(it => Text(it.process.template.app)))
  apps = host.processes.filter(it => it.is_staying()).map(it => Text(it.template.app))
  Set.of(apps).keys().filter(app => reserved.has(app) or vacancies.of(app).size > 0).sorted()
}
