// A drain may take the place of a copy that an update is waiting for. The host remembers that, so
// that the update goes on waiting, and doesn't take down another copy.
part of planner

pub fn Cluster.given_up(self, app: Str) -> Int {
  var count = 0
  for _, host in @hosts { count += host.given_up.count(it => it == app) }
  count
}

// Forgets all but so many of the application's.
fn Cluster.keep_given_up(edit self, app: Str, most: Int) {
  claim frees_nothing(old @hosts, @hosts)

  var seen = 0
  for _, edit host in @hosts {
    host.given_up.retain(it => {
      if it == app { seen += 1 }
      it != app or seen <= most
    })
  }
}

// How many copies each application's update would wait for, counting those that were given up.
pub fn Cluster.awaited_copies(self) -> Map<Text, Int> {
  var counts = Map<Text, Int>()
  uncounted = moves.uncounted(moves.under_way(@hosts))
  for _, host in @hosts {
    for app in host.given_up { counts.increment(app) }
    if host.contact is :lost { continue }
    for process in host.processes {
      if process.is_running or not process.is_staying() or uncounted.has(process.id) { continue }
      app = @apps.get(process.template.app) else continue
      if host.is_draining or not process.template.is_outdated(app) {
        counts.increment(process.template.app)
      }
    }
  }

  counts
}

// When a drain ends, such a copy may have gone with a surplus companion.
fn Cluster.note_given_up(edit self, ending: Ending) {
  claim frees_nothing(old @hosts, @hosts)

  awaited = @awaited_copies()
  for app in @updating_apps() {
    invariant frees_nothing(old @hosts, @hosts)

    lost = (ending.awaited.get(app) else 0) - (awaited.get(app) else 0)
    for _ in 0..lost { @hosts[ending.host].given_up.push(app) }
  }
}

// Forgets the copies that the plan has placed again, or that are no longer declared. `awaited` is
// how many there were to wait for before it placed any.
fn Cluster.trim_given_up(edit self, awaited: Map<Text, Int>) {
  claim frees_nothing(old @hosts, @hosts)

  var apps = Set<Text>()
  for _, host in @hosts { apps.extend(host.given_up) }
  if apps.is_empty() { return }
  (now_awaited, placed) = (@awaited_copies(), @placed_copies())
  for app in apps {
    gained = now_awaited[app] - (awaited.get(app) else 0)
    missing = (@apps.get(app)?.copies else 0) - (placed.get(app) else 0)
    @keep_given_up(app, min(@given_up(app) - gained, missing))
  }
}
