// What an update waits for, so that a broken command takes down just one copy. It stops no other
// while a process `is_awaited`, or while a drain has given up one that was (src/given_up.stet).
// Planning an update, explaining a stall and counting what a drain gives up all go by that.
part of planner

// An outdated process on a draining host is moved by the drain alone.
fn is_for_update_to_replace(host: Host, process: Process, app: App) -> Bool {
  not host.is_draining and process.template.is_outdated(app)
}

// An update waits for each process that isn't running, unless it could replace that one next.
fn is_awaited(host: Host, process: Process, app: App) -> Bool {
  not process.is_running and not is_for_update_to_replace(host, process, app)
}

// The processes that an update has yet to replace, and those that it's waiting for, each with its
// host.
data Progress { outdated: List<(Text, Process)> = [], awaited: List<(Text, Process)> = [] }

// If a copy on a draining host has a replacement, it's that one that the update goes by.
fn Cluster.progress(self, name: Str) -> Progress {
  app = @apps[name]
  copies = @copies_of(name)
  replaced = Set.of(copies.filter_map(((host, it)) => if @hosts[host].is_draining {
    none
  } else {
    copy it.move
  }))

  var progress = Progress {}
  for (host_name, process) in take copies {
    host = @hosts[host_name]
    if host.is_draining and process.move is some(id) and replaced.has(id) { continue }
    if is_for_update_to_replace(host, process, app) {
      progress.outdated.push((host_name, process))
    } else if is_awaited(host, process, app) {
      progress.awaited.push((host_name, process))
    }
  }

  progress
}

// The outdated copies of which a plan may replace one now. There are none while the update waits.
// It overlooks two waits that the plan is about to clear away, and that `stall` never sees: for a
// copy that was given up but has a place again, and for a reservation that's to be dropped.
fn Cluster.due_for_update(self, app: Str, pass: Pass) -> List<(Text, Process)> {
  if @missing(app, pass) > 0 and @given_up(app) > 0 { return [] }
  Progress { outdated, awaited } = take @progress(app)
  if awaited.all(((host, it)) => @is_to_be_dropped(host, it, pass)) { outdated } else { [] }
}

// Whether it's a stranded reservation of a companion, and the followers that it was kept for are to
// be stopped as drained when the plan ends.
fn Cluster.is_to_be_dropped(self, host: Str, process: Process, pass: Pass) -> Bool {
  @hosts[host].is_draining
    and not process.is_assigned()
    and pass.vacancies.of(process.template.app)
      .any(it => it.move == process.move and it.host != host and not it.must_be_brought)
}

// An update that has `outdated` copies, and won't go on by itself. Either it `awaits_replacement`
// of a copy that a drain has left with no place, or it waits for nothing, and found no place.
pub data Stall { outdated: List<(Text, Process)>, awaits_replacement: Bool }

// Ask this between plans. The last one replaced a copy if any was `due_for_update`, and it could.
pub fn Cluster.stall(self, app: Str) -> Stall? {
  Progress { outdated, awaited } = take @progress(app)
  awaits_replacement =
    @given_up(app) > 0 or awaited.any(((_, it)) => it.template.is_outdated(@apps[app]))
  is_under_way = not awaited.is_empty() and not awaits_replacement
  if outdated.is_empty() or is_under_way { none } else { Stall { outdated, awaits_replacement } }
}

// How many of each application's copies are down, and awaited or given up. Unlike `progress`, it
// goes by the old copy until a drain's replacement runs. An update waits for that replacement, but
// if the old copy is running then nothing is down, and there's nothing to give up.
pub fn Cluster.down_copies(self) -> Map<Text, Int> {
  var counts = Map<Text, Int>()
  uncounted = moves.uncounted(moves.under_way(@hosts))
  for _, host in @hosts {
    for app in host.given_up { counts.increment(app) }
    if host.contact is :lost { continue }
    for process in host.processes {
      if process.is_running or not process.is_staying() or uncounted.has(process.id) { continue }
      app = @apps.get(process.template.app) else continue
      if is_awaited(host, process, app) { counts.increment(process.template.app) }
    }
  }

  counts
}
