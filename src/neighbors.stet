// Keeps the processes that are already on a host to the rules about their neighbors.
import ./host { Host }

// A new declaration can put a process in breach. It's the one that declares the rule that leaves,
// newest first, so nobody's process is stopped by another application's rule.
pub fn stop_rule_breakers(edit host: Host) {
  var copies = staying_copies(host)
  for at in reverse 0..host.processes.size {
    process = host.processes[at]
    if not process.is_staying() { continue }

    // Leave it out of the count, since it isn't its own neighbor.
    app = copy process.template.app
    copies[app] -= 1
    if process.template.avoid.any(other => (copies.get(other) else 0) > 0) {
      host.stop(process.id, :avoiding)
    } else {
      copies[app] += 1
    }
  }
}

fn staying_copies(host: Host) -> Map<Text, Int> {
  var copies = Map<Text, Int>()
  for process in host.processes {
    if process.is_staying() { copies.increment(process.template.app) }
  }

  copies
}
