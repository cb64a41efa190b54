// How the processes that are already on a host depend on each other.
import ./app { Template }
import ./host { Host, Process, StopReason, still_holds }
import ./ids { ProcessId }

// A new declaration or a companion's stop can put a process in breach. It's the one that declares
// the rule that leaves, newest first, so nobody's process is stopped by another application's rule.
pub fn stop_rule_breakers(edit host: Host) {
  claim still_holds(old host, host)

  var copies = staying_copies(host)
  loop {
    var has_stopped_any = false
    for at in reverse 0..host.processes.size {
      process = host.processes[at]
      if not process.is_staying() { continue }
      reason = breach(process, copies) else continue
      copies[process.template.app] -= 1
      host.stop(process.id, reason)
      has_stopped_any = true
    }

    if not has_stopped_any { return }
  }
}

// `copies` counts each application's processes on the host, including this one.
fn breach(process: Process, copies: Map<Text, Int>) -> StopReason? {
  Template { app, avoid, companions, .. } = process.template
  if avoid.any(name => (copies.get(name) else 0) > if name == app { 1 } else { 0 }) {
    return :avoiding
  }

  if companions.any(name => (copies.get(name) else 0) == 0) { :companion_gone } else { none }
}

// The processes that others on the host need as their companion. Of several copies, it's the
// oldest.
pub fn relied_on(host: Host) -> Set<ProcessId> {
  var needed = Set<Str>(), found = Set<ProcessId>()
  for process in host.processes {
    if not process.is_staying() { continue }
    for name in process.template.companions { needed.add(name) }
  }

  for process in host.processes {
    if process.is_staying() and needed.swap_remove(process.template.app) { found.add(process.id) }
  }

  found
}

// Whether a follower needs this copy to be updated on its own host. A spread one may go elsewhere,
// so long as another is running there.
pub fn is_updated_in_place(host: Host, process: Process, is_spread: Bool) -> Bool {
  app = process.template.app
  running =
    host.processes.filter(it => it.is_staying() and it.is_running and it.template.app == app)
  if not is_spread or running.is_empty() { return relied_on(host).has(process.id) }
  running == [process] and not followers(host, app).is_empty()
}

// Whether it's the host's last copy of a companion that something there needs.
pub fn is_needed(host: Host, process: Process) -> Bool {
  app = process.template.app
  host.processes.any(it => it.is_staying() and it.template.companions.has(app))
    and not host.processes.any(
      it => it.is_staying() and it.template.app == app and it.id != process.id
    )
}

// Whether something there needs it as a companion, and has no other copy that's as far along.
pub fn would_be_missed(host: Host, process: Process) -> Bool {
  app = process.template.app
  host.processes.any(it => it.is_staying() and it.template.companions.has(app))
    and not host.processes.any(it => {
      it.is_staying()
        and it.template.app == app
        and it.id != process.id
        and (it.is_running, it.is_assigned()) >= (process.is_running, process.is_assigned())
    })
}

// The processes that would have to go with the host's last copy of this application.
pub fn followers(host: Host, app: Str) -> List<Process> {
  staying = host.processes.filter(it => it.is_staying() and it.template.app != app)
  var going = Set<Text>.of([app])
  loop {
    size_before = going.size
    for process in staying {
      if process.template.companions.any(name => going.has(name)) {
        going.add(process.template.app)
      }
    }

    if going.size == size_before { return staying.filter(it => going.has(it.template.app)) }
  }
}

fn staying_copies(host: Host) -> Map<Text, Int> {
  var copies = Map<Text, Int>()
  for process in host.processes {
    if process.is_staying() { copies.increment(process.template.app) }
  }

  copies
}
