// Chooses the copies to stop when an application has too many.
import ./app { App }
import ./ending { Ending, Use }
import ./host { Host, Process }
import ./ids { MoveId, ProcessId }
import ./moves { Move }
import ./neighbors
import ./planner { Cluster, Place }

// What a copy is worth to its application, from least to most. One that's `unreplaced` is running
// on a draining host, and has no replacement.
type Worth = reserved | blocked | starting | unreplaced | outdated | running

fn worth(host: Host, process: Process, app: App, under_way: Map<MoveId, Move>) -> Worth {
  if not process.is_assigned() { return :reserved }
  if host.is_blocked(process) { return :blocked }
  if not process.is_running { return :starting }
  if process.move is some(id) and under_way.get(id) is some(move) and move.replacement is none {
    return :unreplaced
  }

  if process.template.is_outdated(app) { :outdated } else { :running }
}

// `stake` is the highest priority among the followers that would go with it, and be missed. A copy
// that's on the move has several `places`, and the one that counts is first. Its `use` is only
// worked out if a drain has just ended.
data Spare {
  places: List<Place>,
  worth: Worth,
  has_followers: Bool = false,
  stake: Int? = none,
  use: Use = :idle,
}

// Returns the next copies to stop, or none if the application has no surplus. They go by their
// use, then by their followers' stake, then by their own worth, and then newest first. The list
// ends at one that takes followers along, since that changes the others' stakes. No follower keeps
// a replacement that has been `outrun`, or ending a drain could take down the copy that it was to
// replace.
pub fn next_to_stop(
  cluster: Cluster,
  name: Str,
  outrun: Set<ProcessId>,
  ending: Ending?,
) -> List<Place> {
  copies = cluster.copies_of(name)
  app = cluster.apps.get(name) else return places_of(copies)
  if app.copies == 0 { return places_of(copies) }
  if copies.size <= app.copies { return [] }

  // Ending a drain gives hundreds of applications a surplus, so each looks only at its own moves
  // and its followers'.
  var followers_on = Map<Text, List<Process>>(), concerned = Set<Text>.of([name])
  for host in Set.of(copies.map(it => it.0[..])) {
    followers_on[host] = neighbors.followers(cluster.hosts[host], name)
    for follower in followers_on[host] { concerned.add(follower.template.app) }
  }

  under_way = moves.under_way_of(cluster.hosts, it => concerned.has(it))
  uncounted = moves.uncounted(under_way)
  var spares = copies
    .filter(((_, it)) => not uncounted.has(it.id))
    .map(((host, it)) => {
      var spare = Spare {
        places: [Place { host, id: it.id }],
        worth: worth(cluster.hosts[host], it, app, under_way),
      }

      move = under_way.get(it.move else return spare) else return spare
      spare.places += move.uncounted()
        .map(other => Place { host: other.host, id: other.process.id })

      // An old copy that can't start is worth what its replacement is.
      if spare.worth is :reserved | :blocked and move.replacement is some(next) {
        spare.worth = worth(cluster.hosts[next.host], next.process, app, under_way)
      }

      spare
    })
    .sorted_by(spare => (-Int(spare.worth), spare.places[0].id[..]))
  if spares.size <= app.copies { return [] }

  // Any copy of a companion will do, so followers only need the best on their host.
  var seen = Set<Text>()
  tally = Tally(cluster, concerned, under_way, uncounted)
  for edit spare in spares {
    for place in spare.places {
      host = cluster.hosts[place.host]
      followers: [Process] = if seen.add(place.host) { followers_on[place.host] } else { [] }
      if not followers.is_empty() { spare.has_followers = true }
      if ending is some(ended) {
        use = ended.use_of(cluster, [host.processes[host.position_of(place.id)]] + followers)
        if Int(use) > Int(spare.use) { spare.use = use }
      }

      if outrun.has(place.id) { continue }
      if tally.stake(host, followers) is some(stake) {
        spare.stake = max(stake, spare.stake else stake)
      }
    }
  }

  if ending is some(ended) { lower_stakes(edit spares, ended) }
  spares.sort_by(spare => (-Int(spare.use), -(spare.stake else -1)))
  var chosen = List<Place>()
  for spare in reverse spares[app.copies..] {
    chosen += spare.places
    if spare.has_followers { break }
  }

  chosen
}

// If an anchored copy would have gone, its own replacement goes instead, and not some third copy.
// The followers that had moved can come back, where that one's might have nowhere to go.
fn lower_stakes(edit spares: [Spare], ending: Ending) {
  for anchor in spares.filter(it => it.use is :anchored) {
    replacement = ending.replacement_of(anchor.places[0].id) else continue
    edit spare = spares.first_where(it => it.places.has(replacement)) else continue
    if (anchor.stake else -1) < (spare.stake else -1) { spare.stake = anchor.stake }
  }
}

fn places_of(copies: [(Text, Process)]) -> List<Place> {
  copies.map(((host, process)) => Place { host, id: process.id })
}

// How many copies of each follower are worth at least so much.
type Tally {
  apps: read Map<Text, App>,
  under_way: read Map<MoveId, Move>,
  uncounted: read Set<ProcessId>,
  counts: Map<(Text, Worth), Int> = Map(),
}

fn Tally.new(
  cluster: Cluster,
  apps: Set<Text>,
  under_way: Map<MoveId, Move>,
  uncounted: Set<ProcessId>,
) -> Tally {
  var tally = Tally { apps: cluster.apps, under_way, uncounted }
  for _, host in cluster.hosts {
    if host.contact is :lost { continue }
    tally.add(
      host,
      host.processes.filter(
        it => not it.template.companions.is_empty() and apps.has(it.template.app)
      ),
    )
  }

  tally
}

fn Tally.add(edit self, host: Host, processes: [Process]) {
  for process in processes {
    if not process.is_staying() or process.template.companions.is_empty() { continue }
    if @uncounted.has(process.id) { continue }
    app = @apps.get(process.template.app) else continue
    for level in Worth.all[..=Int(worth(host, process, app, @under_way))] {
      @counts.increment((copy process.template.app, level))
    }
  }
}

// A follower isn't missed if its application has enough other copies that are just as good.
fn Tally.stake(self, host: Host, followers: [Process]) -> Int? {
  var going = Tally { apps: @apps, under_way: @under_way, uncounted: @uncounted }
  going.add(host, followers)
  going.counts
    .filter_map((key, count) => {
      app = @apps[key.0]
      if @counts[key] - count < app.copies { app.priority } else { none }
    })
    .max()
}
