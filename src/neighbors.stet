// How the processes that are already on a host depend on each other.
import ./app { Name, Template }
import ./host { Host, Process, StopReason, still_holds }
import ./ids { ProcessId }

// A new declaration or a companion's stop can put a process in breach. It's the one that declares
// the rule that leaves, newest first, so nobody's process is stopped by another application's rule.
pub fn stop_rule_breakers(edit host: Host) {
  claim still_holds(old host, host)

  var copies = staying_copies(host)
  loop {
    var has_stopped_any = false
    for at in reverse 0..host.processes.size {
      process = host.processes[at]
      if not process.is_staying() { continue }
      reason = breach(process, copies) else continue
      copies[process.template.app] -= 1
      host.stop(process.id, reason)
      has_stopped_any = true
    }

    if not has_stopped_any { return }
  }
}

// `copies` counts each application's processes on the host, including this one.
fn breach(process: Process, copies: Map<Text, Int>) -> StopReason? {
  Template { app, avoid, companions, .. } = process.template
  if avoid.any(name => (copies.get(name) else 0) > if name == app { 1 } else { 0 }) {
    return :avoiding
  }

  if companions.any(name => (copies.get(name) else 0) == 0) { :companion_gone } else { none }
}

// A follower needs a copy of its companion beside it, and any will do. So if a host has just one,
// the next four functions all say that it's the one that's needed, though the last asks that it be
// running. They differ if the host has several:
//
//   only_copy          none is needed, since any one of them could go
//   best_copy          one is needed if it's further along than all the others
//   oldest_copies      the oldest is needed, whatever its stage
//   only_running_copy  one is needed if no other is running
//
// Processes that are stopping don't count, as copies or as followers.

pub fn is_only_copy_of_companion(host: Host, process: Process) -> Bool {
  is_followed(host, process.template.app) and not has_other_copy(host, process, _ => true)
}

// A running copy is further along than one that's starting, and that than a reservation.
pub fn is_best_copy_of_companion(host: Host, process: Process) -> Bool {
  is_followed(host, process.template.app) and not has_other_copy(host, process, it => {
    (it.is_running, it.is_assigned()) >= (process.is_running, process.is_assigned())
  })
}

pub fn oldest_copies_of_companions(host: Host) -> Set<ProcessId> {
  var needed = Set<Str>(), found = Set<ProcessId>()
  for process in host.processes {
    if not process.is_staying() { continue }
    for name in process.template.companions { needed.add(name) }
  }

  for process in host.processes {
    if process.is_staying() and needed.swap_remove(process.template.app) { found.add(process.id) }
  }

  found
}

pub fn is_only_running_copy_of_companion(host: Host, process: Process) -> Bool {
  process.is_running
    and is_followed(host, process.template.app)
    and not has_other_copy(host, process, it => it.is_running)
}

// Whether anything on the host has this application as a companion.
pub fn is_followed(host: Host, app: Name) -> Bool {
  host.processes.any(it => it.is_staying() and it.template.companions.has(app))
}

fn has_other_copy(host: Host, process: Process, counts: fn(Process) -> Bool) -> Bool {
  host.processes.any(it => {
    it.is_staying()
      and it.template.app == process.template.app
      and it.id != process.id
      and counts(it)
  })
}

// The processes that would have to go with the host's last copy of this application.
pub fn followers(host: Host, app: Str) -> List<Process> {
  staying = host.processes.filter(it => it.is_staying() and it.template.app != app)
  var going = Set<Text>.of([app])
  loop {
    size_before = going.size
    for process in staying {
      if process.template.companions.any(name => going.has(name)) {
        going.add(process.template.app)
      }
    }

    if going.size == size_before { return staying.filter(it => going.has(it.template.app)) }
  }
}

fn staying_copies(host: Host) -> Map<Text, Int> {
  var copies = Map<Text, Int>()
  for process in host.processes {
    if process.is_staying() { copies.increment(process.template.app) }
  }

  copies
}
