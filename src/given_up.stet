// A drain may take the place of a copy that an update is waiting for. The host remembers that, so
// that the update goes on waiting, and doesn't take down another copy.
part of planner

pub fn Cluster.given_up(self, app: Str) -> Int {
  var count = 0
  for _, host in @hosts { count += host.given_up.count(it => it == app) }
  count
}

// Forgets all but so many of the application's.
fn Cluster.keep_given_up(edit self, app: Str, most: Int) {
  claim frees_nothing(old @hosts, @hosts)

  var seen = 0
  for _, edit host in @hosts {
    host.given_up.retain(it => {
      if it == app { seen += 1 }
      it != app or seen <= most
    })
  }
}

// When a drain ends, such a copy may have gone with a surplus companion.
fn Cluster.note_given_up(edit self, ending: Ending) {
  claim frees_nothing(old @hosts, @hosts)

  awaited = @down_copies()
  for app in @updating_apps() {
    invariant frees_nothing(old @hosts, @hosts)

    lost = (ending.awaited.get(app) else 0) - (awaited.get(app) else 0)
    for _ in 0..lost { @hosts[ending.host].given_up.push(app) }
  }
}

// Forgets the copies that the plan has placed again, or that are no longer declared. `awaited` is
// how many there were to wait for before it placed any.
fn Cluster.trim_given_up(edit self, awaited: Map<Text, Int>) {
  claim frees_nothing(old @hosts, @hosts)

  var apps = Set<Text>()
  for _, host in @hosts { apps.extend(host.given_up) }
  if apps.is_empty() { return }
  (now_awaited, placed) = (@down_copies(), @placed_copies())
  for app in apps {
    gained = now_awaited[app] - (awaited.get(app) else 0)
    missing = (@apps.get(app)?.copies else 0) - (placed.get(app) else 0)
    @keep_given_up(app, min(@given_up(app) - gained, missing))
  }
}
