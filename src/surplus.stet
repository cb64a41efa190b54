// Chooses the copies to stop when an application has too many.
import ./app { App }
import ./host { Host, Process }
import ./neighbors
import ./planner { Cluster, Place }

// What a copy is worth to its application, from least to most.
type Worth = reserved | blocked | starting | outdated | running

fn worth(host: Host, process: Process, app: App) -> Worth {
  if not process.is_assigned() { return :reserved }
  if host.is_blocked(process) { return :blocked }
  if not process.is_running { return :starting }
  if process.template.is_outdated(app) { :outdated } else { :running }
}

// `stake` is the highest priority among the followers that would go with it, and be missed.
data Spare { place: Place, worth: Worth, has_followers: Bool = false, stake: Int? = none }

// Returns the next copies to stop, or none if the application has no surplus. They go by their
// followers' stake, then by their own worth, and then newest first. The list ends at one that takes
// followers along, since that changes the others' stakes.
pub fn next_to_stop(cluster: Cluster, name: Str) -> List<Place> {
  copies = cluster.copies_of(name)
  app = cluster.apps.get(name) else return places_of(copies)
  if app.copies == 0 { return places_of(copies) }
  if copies.size <= app.copies { return [] }

  var spares = copies
    .map(((host, it)) => Spare {
      place: Place { host, id: it.id },
      worth: worth(cluster.hosts[host], it, app),
    })
    .sorted_by(spare => (-Int(spare.worth), spare.place.id[..]))

  // Any copy of a companion will do, so followers only need the best on their host.
  var seen = Set<Text>()
  tally = Tally(cluster)
  for edit spare in spares {
    if not seen.add(spare.place.host) { continue }
    followers = neighbors.followers(cluster.hosts[spare.place.host], name)
    spare.has_followers = not followers.is_empty()
    spare.stake = tally.stake(cluster.hosts[spare.place.host], followers)
  }

  spares.sort_by(spare => -(spare.stake else -1))
  var chosen = List<Place>()
  for spare in reverse spares[app.copies..] {
    chosen.push(spare.place)
    if spare.has_followers { break }
  }

  chosen
}

fn places_of(copies: [(Text, Process)]) -> List<Place> {
  copies.map(((host, process)) => Place { host, id: process.id })
}

// How many copies of each follower are worth at least so much.
type Tally { apps: read Map<Text, App>, counts: Map<(Text, Worth), Int> = Map() }

fn Tally.new(cluster: Cluster) -> Tally {
  var tally = Tally { apps: cluster.apps }
  for _, host in cluster.hosts {
    if host.contact is not :lost { tally.add(host, host.processes) }
  }

  tally
}

fn Tally.add(edit self, host: Host, processes: [Process]) {
  for process in processes {
    if not process.is_staying() or process.template.companions.is_empty() { continue }
    app = @apps.get(process.template.app) else continue
    for level in Worth.all[..=Int(worth(host, process, app))] {
      @counts.increment((copy process.template.app, level))
    }
  }
}

// A follower isn't missed if its application has enough other copies that are just as good.
fn Tally.stake(self, host: Host, followers: [Process]) -> Int? {
  var going = Tally { apps: @apps }
  going.add(host, followers)
  going.counts
    .filter_map((key, count) => {
      app = @apps[key.0]
      if @counts[key] - count < app.copies { app.priority } else { none }
    })
    .max()
}
