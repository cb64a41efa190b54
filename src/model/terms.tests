// The terms in which the rules are stated, for a cluster as it is at one moment.
import ../app { Name, Template }
import ../host { Host, Process }
import ../planner { Cluster }

pub fn apps_of(processes: [Process]) -> List<Name> { processes.map(it => copy it.template.app) }

pub fn staying(host: Host) -> List<Process> {
  host.processes.filter(it => it.stage is not :stopping(_))
}

pub fn staying_on(cluster: Cluster, host: Str) -> List<Process> {
  if cluster.hosts.get(host) is some(found) { staying(found) } else { [] }
}

pub fn reachable_hosts(cluster: Cluster) -> List<Text> {
  cluster.hosts.keys().filter(name => cluster.hosts[name].contact is not :lost)
}

pub fn open_hosts(cluster: Cluster) -> List<Text> {
  reachable_hosts(cluster).filter(name => not cluster.hosts[name].is_draining)
}

pub fn draining_hosts(cluster: Cluster) -> List<Text> {
  reachable_hosts(cluster).filter(name => cluster.hosts[name].is_draining)
}

pub fn copies_on(cluster: Cluster, hosts: [Text], app: Name) -> List<Process> {
  hosts.flat_map(host => staying_on(cluster, host)).filter(it => it.template.app == app)
}

pub fn is_current(cluster: Cluster, process: Process) -> Bool {
  Template { app, command, memory, cpu, .. } = process.template
  declared = cluster.apps[app]
  command == declared.command and memory == declared.memory and cpu == declared.cpu
}

pub fn outdated_on(cluster: Cluster, host: Host, name: Name) -> List<Process> {
  if host.contact is :lost or host.is_draining { return [] }
  staying(host).filter(it => it.template.app == name and not is_current(cluster, it))
}

// Whether it has been assigned, but its host can't be told to start it.
pub fn is_blocked(host: Host, process: Process) -> Bool {
  host.contact is :up
    and process.stage is :active
    and not process.is_running
    and not could_start(host, process)
}

pub fn could_start(host: Host, process: Process) -> Bool {
  Template { app, avoid, companions, .. } = process.template
  others = host.processes.filter(it => it.stage is not :reserved and it.id != process.id)
  host.unknown.is_empty()
    and not others.any(it => avoid.has(it.template.app) or it.template.avoid.has(app))
    and companions.all(name => others.any(it => {
      it.template.app == name and it.stage is :active and not is_blocked(host, it)
    }))
}

// The application's processes that have a place there, and have to wait for it.
pub fn held_on(host: Host, app: Name) -> List<Process> {
  host.processes.filter(
    it => it.template.app == app and (it.stage is :reserved or is_blocked(host, it))
  )
}

// A copy on a draining host. `leaving` has the old copy, and then any earlier replacements whose
// hosts have been drained too.
pub data Moving { leaving: List<Process>, replacement: Process? }

pub fn moving_copies(cluster: Cluster, app: Name) -> List<Moving> {
  var found = List<Moving>()
  if draining_hosts(cluster).is_empty() { return found }
  held = cluster.hosts.values().flat_map(host => held_on(host, app))
  coming = best_first(copies_on(cluster, open_hosts(cluster), app)).sorted_by(it => held.has(it))
  for process in best_first(copies_on(cluster, draining_hosts(cluster), app)) {
    if edit found.first_where(it => is_same_copy(it.leaving[0], process)) is some(moving) {
      moving.leaving.push(process)
    } else {
      replacement = copy coming.first_where(it => is_same_copy(it, process))
      found.push(Moving { leaving: [process], replacement })
    }
  }

  found
}

fn best_first(processes: [Process]) -> List<Process> {
  processes.sorted_by(it => (not it.is_running, it.stage is :reserved, it.id[..]))
}

pub fn is_same_copy(one: Process, other: Process) -> Bool {
  one.id == other.id or (one.move is not none and one.move == other.move)
}

// Whether a copy is still staying on this draining host, though its replacement is running.
pub fn has_arrived_move(cluster: Cluster, host: Str) -> Bool {
  staying_on(cluster, host).any(process => {
    moving_copies(cluster, process.template.app)
      .any(it => it.leaving.has(process) and it.replacement?.is_running == true)
  })
}

// Whether a follower is running beside the replacement of a copy on this draining host.
pub fn has_followed_move(cluster: Cluster, host: Str) -> Bool {
  staying_on(cluster, host).any(process => open_hosts(cluster).any(other => {
    there = staying_on(cluster, other)
    there.any(it => is_same_copy(it, process))
      and there.any(it => it.is_running and it.template.companions.has(process.template.app))
  }))
}

// One process for each copy. One that's on the move is the old one, until its replacement runs.
pub fn counted_copies(cluster: Cluster, app: Name) -> List<Process> {
  moving = moving_copies(cluster, app)
  copies_on(cluster, open_hosts(cluster), app)
      .filter(it => it.is_running or not moving.any(other => other.replacement == it))
    + moving.filter(it => it.replacement?.is_running != true).map(it => copy it.leaving[0])
}

pub fn count_copies(cluster: Cluster, app: Name) -> Int { counted_copies(cluster, app).size }

// The applications that have a copy with no place.
pub fn unplaced_apps(cluster: Cluster) -> List<Name> {
  cluster.apps.keys()
    .map(name => Name(name))
    .filter(name => { count_copies(cluster, name) < cluster.apps[name].copies })
}

pub fn must_avoid(cluster: Cluster, one: Name, other: Name) -> Bool {
  cluster.apps.get(one) is some(first)
    and cluster.apps.get(other) is some(second)
    and (first.avoid.has(other) or second.avoid.has(one))
}

pub fn has_companions(cluster: Cluster, app: Name, present: [Name]) -> Bool {
  cluster.apps[app].share_host_with.all(companion => present.has(companion))
}

// Whether it has just one copy there, and another process has to be beside that.
pub fn is_only_copy_of_companion(host: Host, app: Name) -> Bool {
  apps_of(staying(host)).count(it => it == app) == 1
    and staying(host).any(it => it.template.companions.has(app))
}

// Whether the process is its host's oldest copy of a companion that something there needs.
pub fn is_oldest_copy_of_companion(cluster: Cluster, process: Process) -> Bool {
  cluster.hosts.any((_, host) => {
    host.processes.has(process)
      and staying(host).any(it => it.template.companions.has(process.template.app))
      and staying(host).first_where(it => it.template.app == process.template.app) == process
  })
}
