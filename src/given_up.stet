// A drain may take the place of a copy that an update is waiting for. The host remembers that, so
// that the update goes on waiting, and doesn't take down another copy. Only this file decides what
// a host remembers.
part of planner

fn Cluster.given_up(self, app: Str) -> Int {
  var count = 0
  for _, host in @hosts { count += host.given_up.count(it => it == app) }
  count
}

// `unplaced` has the application of each copy that this host's drain has just left with no place.
fn note_given_up(edit host: Host, unplaced: [Text], updating: Set<Text>) {
  claim still_holds(old host, host)

  for app in unplaced {
    if updating.has(app) { host.add_given_up(app) }
  }
}

// When a drain ends, such a copy may have gone with a surplus companion.
fn Cluster.note_given_up_at_end(edit self, ended: EndedMoves) {
  claim frees_nothing(old @hosts, @hosts)

  host = ended.host else return
  down = @down_copies()
  for app in @updating_apps() {
    lost = (ended.were_down.get(app) else 0) - (down.get(app) else 0)
    for _ in 0..lost { @hosts[host].add_given_up(app) }
  }
}

// An old copy whose stop is called off needs no replacement.
fn Cluster.forget_given_up(edit self, app: Str, spared: Int) {
  claim frees_nothing(old @hosts, @hosts)

  if spared > 0 { @keep_given_up(app, @given_up(app) - spared) }
}

// Returns what `trim_given_up` needs. Most plans have nothing to trim, and skip the count.
fn Cluster.down_before_placing(self) -> Map<Text, Int> {
  may_trim = @hosts.any((_, it) => it.is_draining or not it.given_up.is_empty())
  if may_trim { @down_copies() } else { Map() }
}

// Forgets the copies that the plan has placed again, or that are no longer declared.
fn Cluster.trim_given_up(edit self, were_down: Map<Text, Int>) {
  claim frees_nothing(old @hosts, @hosts)

  var apps = Set<Text>()
  for _, host in @hosts { apps.extend(host.given_up) }
  if apps.is_empty() { return }
  (down, placed) = (@down_copies(), @placed_copies())
  for app in apps {
    // One that has a place again is down twice over: as given up, and as a process that's awaited.
    placed_again = down[app] - (were_down.get(app) else 0)
    missing = (@apps.get(app)?.copies else 0) - (placed.get(app) else 0)
    @keep_given_up(app, min(@given_up(app) - placed_again, missing))
  }
}

// Forgets all but so many of the application's, on all the hosts together.
fn Cluster.keep_given_up(edit self, app: Str, most: Int) {
  claim frees_nothing(old @hosts, @hosts)

  var left = most
  for _, edit host in @hosts {
    host.keep_given_up(app, left)
    left -= host.given_up.count(it => it == app)
  }
}
