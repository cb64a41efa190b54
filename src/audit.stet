// Judges a change's stops by how it leaves the cluster, whatever steps led there. State.rules asks
// these questions before it's saved. They go by the declarations, and call none of the planner's
// helpers, since a slip in one would then be in the rule too.
import ./app { App, Template }
import ./host { Host, Process, StopReason }
import ./ids { MoveId }
import ./planner { Cluster }

// A process, and the name of its host.
data Found { host: Str, process: read Process }

pub type Audit {
  before: read Cluster,
  after: read Cluster,
  stops: List<Found>,     // the processes that the change stops
  arrivals: List<Found>,  // the new copies that it gives a place
  spared: List<Found>,    // the processes whose stops it calls off
}

pub fn Audit.new(before: Cluster, after: Cluster) -> Audit {
  var audit = Audit { before, after, stops: [], arrivals: [], spared: [] }
  for name, host in after.hosts {
    earlier: [Process] = if before.hosts.get(name) is some(was) { was.processes } else { [] }
    if earlier == host.processes { continue }

    // A process that died has a new id, but it's no new copy. It comes before any that is.
    var restarted = earlier
      .filter(was => was.stage is :active and not host.processes.any(it => it.id == was.id))
      .map(was => copy was.template.app)
    for process in host.processes {
      stage = earlier.first_where(was => was.id == process.id)?.stage
      if process.stage is :stopping(_) and stage != process.stage {
        audit.stops.push(Found { host: name, process })
      }

      if process.stage is :active and stage is some(:stopping(_)) {
        audit.spared.push(Found { host: name, process })
      }

      if stage is not none { continue }
      if restarted.find(process.template.app) is some(at) {
        _ = restarted.swap_remove(at)
      } else if process.stage is not :stopping(_) {
        audit.arrivals.push(Found { host: name, process })
      }
    }
  }

  audit
}

// Each victim is displaced by an application of strictly higher priority, which gets a new copy's
// place on that host, with all its companions. Host's claims show that a place has all of its
// memory and processor units.
pub fn Audit.displaces_fairly(self) -> Bool {
  @stops.all(victim => {
    :stopping(:displaced(by)) = victim.process.stage else return true
    winner = @after.apps.get(by) else return false
    loser = @after.apps.get(victim.process.template.app) else return false
    winner.priority > loser.priority and @arrivals.any(it => {
      it.host == victim.host
        and is_current(it.process.template, by, winner)
        and has_right_neighbors(it.process, @after.hosts[it.host])
    })
  })
}

// An application's copies are stopped as not needed only if it had that many too many. Those on a
// lost host don't count, and one on a draining host counts as one with its replacement.
pub fn Audit.stops_only_surplus(self) -> Bool {
  stops = @stops.filter(it => it.process.stage is :stopping(:not_needed))
  if stops.is_empty() { return true }
  stopped = Set.of(stops.map(it => it.process.id[..]))
  var left = Map<Text, Int>(), leaving = Map<MoveId, Str>()
  var replaced = Set<MoveId>(), kept = Set<MoveId>()
  for name, host in @before.hosts {
    now = @after.hosts.get(name) else continue
    if now.contact is :lost { continue }
    for process in host.processes {
      if process.stage is :stopping(_) { continue }
      if now.is_draining and process.move is some(move) {
        leaving[move] = process.template.app
        if not stopped.has(process.id) { kept.add(move) }
      } else {
        left.increment(process.template.app)
        if process.move is some(move) { replaced.add(move) }
      }
    }
  }

  for move, app in leaving {
    if not replaced.has(move) { left.increment(app) }
  }

  var shrunk = Set<Text>(), ended = Set<MoveId>()
  for stop in stops {
    if stop.process.move is some(move) and leaving.has(move) {
      // A replacement whose own host is drained is no loss, if the old copy stays.
      is_left_over = @after.hosts[stop.host].is_draining and kept.has(move)
      if is_left_over or not ended.add(move) { continue }
    }

    left.get_or_insert(stop.process.template.app, 0) -= 1
    shrunk.add(stop.process.template.app)
  }

  shrunk.all(app => left[app] >= (@after.apps.get(app)?.copies else 0))
}

// A copy is stopped as outdated only if it is, and a new copy of its own gets a place.
pub fn Audit.replaces_outdated(self) -> Bool {
  @count_stops(:outdated).all((name, count) => {
    app = @after.apps.get(name) else return false
    count <= @arrivals.count(it => is_current(it.process.template, name, app))
      and not @stops.any(
        it => it.process.stage is :stopping(:outdated)
          and is_current(it.process.template, name, app)
      )
  })
}

// A copy is stopped as blocked only if another of its application gets a place, or is spared. That
// one isn't also an outdated copy's replacement. Host.stop checks that it's blocked.
pub fn Audit.replaces_blocked(self) -> Bool {
  var owed = @count_stops(:host_blocked)
  if owed.is_empty() { return true }
  for stop in @stops {
    was = @before.hosts.get(stop.host)?.process(stop.process.id)?.stage
    if stop.process.stage is not :stopping(:outdated) or was is some(:stopping(_)) { continue }
    if edit owed.get(stop.process.template.app) is some(count) { count += 1 }
  }

  for found in @arrivals + @spared {
    if edit owed.get(found.process.template.app) is some(count) { count -= 1 }
  }

  owed.all((_, count) => count <= 0)
}

// A copy is stopped as drained only if a replacement of its own is running, on a host that's
// neither lost nor draining. Host.stop checks that its own host is draining.
pub fn Audit.replaces_drained(self) -> Bool {
  drained = @stops.filter(it => it.process.stage is :stopping(:drained))
  if drained.is_empty() { return true }
  var arrived = Map<MoveId, Str>()
  for _, host in @after.hosts {
    if host.contact is :lost or host.is_draining { continue }
    for process in host.processes {
      if process.stage is :active and process.is_running and process.move is some(move) {
        arrived[move] = process.template.app
      }
    }
  }

  for stop in drained {
    app = arrived.swap_remove(stop.process.move else return false) else return false
    if app != stop.process.template.app { return false }
  }

  true
}

// The result is by application.
fn Audit.count_stops(self, reason: StopReason) -> Map<Text, Int> {
  var counts = Map<Text, Int>()
  for stop in @stops {
    if stop.process.stage == :stopping(reason) { counts.increment(stop.process.template.app) }
  }

  counts
}

fn is_current(template: Template, name: Str, app: App) -> Bool {
  template.app == name
    and template.command == app.command
    and template.memory == app.memory
    and template.cpu == app.cpu
}

// Whether it can start once the stops are confirmed, and so can its companions and theirs.
fn has_right_neighbors(process: Process, host: Host) -> Bool {
  staying = host.processes.filter(it => it.stage is not :stopping(_))
  var group: List<Process> = [process], at = 0
  while at < group.size {
    Template { app, avoid, companions, .. } = copy group[at].template.value
    has_clash = staying.any(it => {
      it.id != group[at].id and (avoid.has(it.template.app) or it.template.avoid.has(app))
    })

    if has_clash { return false }
    for name in companions {
      if group.any(it => it.template.app == name) { continue }
      group.push(staying.first_where(it => it.template.app == name) else return false)
    }

    at += 1
  }

  true
}
