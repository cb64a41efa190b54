// Which of a host's reserved processes comes first for room as it's freed.
import ./app { Priority }
import ./host { Process }
import ./ids { ProcessId }

// The reserved applications that can't start before a process does, and their highest priority.
data Followers { apps: Set<Text> = Set(), priority: Priority = 0 }

pub type Queue { followers: Map<ProcessId, Followers> = Map() }

pub fn Queue.new(processes: [Process]) -> Queue {
  var queue = Queue {}
  reserved = processes.filter(it => not it.is_assigned())
  if reserved.is_empty() { return queue }

  // A follower waits for the first copy of its companion, unless one has started.
  var awaited = Map<Text, Process>()
  for process in reverse reserved { awaited[process.template.app] = process }
  for process in processes {
    if process.stage is :active { _ = awaited.swap_remove(process.template.app) }
  }

  for follower in reserved {
    var pending = follower.template.companions.map(name => name[..])
    while pending.pop() is some(name) {
      companion = awaited.get(name) else continue
      edit followers = queue.followers.get_or_insert(companion.id, Followers {})
      if not followers.apps.add(follower.template.app) { continue }
      followers.priority = max(followers.priority, follower.template.priority)
      for next in companion.template.companions { pending.push(next) }
    }
  }

  queue
}

// A companion's room is as much its follower's, so it yields only to that follower, and to those
// that the follower would.
pub fn Queue.is_ahead(self, one: Process, other: Process) -> Bool {
  @urgency(one) > @urgency(other)
    or (one.template.priority > other.template.priority
      and @followers.get(other.id)?.apps.has(one.template.app) == true)
}

fn Queue.urgency(self, process: Process) -> Priority {
  max(process.template.priority, @followers.get(process.id)?.priority else 0)
}
