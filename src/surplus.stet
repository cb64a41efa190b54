// Chooses the copies to stop when an application has too many.
import ./ended_moves { EndedMoves }
import ./host { Host, Process }
import ./ids { MoveId, ProcessId }
import ./moves { Move }
import ./neighbors
import ./planner { Cluster, Place }

// Returns the next copies to stop, or none if the application has no surplus. The list ends at one
// that takes followers along, since that changes the others' stakes.
pub fn next_to_stop(cluster: Cluster, app: Str, ended: EndedMoves) -> List<Place> {
  copies = cluster.copies_of(app)
  wanted = cluster.apps.get(app)?.copies else 0
  if wanted == 0 {
    return copies.map(((host, process)) => Place { host, id: process.id })
  }

  if copies.size <= wanted { return [] }
  survey = Survey(cluster, app, copies)
  var spares = copies.filter_map(((host, process)) => survey.spare(host, process))
  if spares.size <= wanted { return [] }

  survey.add_followers(edit spares)
  ended.revise(cluster, edit spares)
  spares.sort_by(spare => spare.rank())
  var chosen = List<Place>()
  for spare in reverse spares[wanted..] {
    chosen += spare.parts.map(it => copy it.place)
    if spare.parts.any(it => not it.followers.is_empty()) { break }
  }

  chosen
}

// A copy that could be stopped. One that's on the move has several `parts`, and the one that counts
// is first. It has a `use` only if a drain has just ended.
pub data Spare { parts: List<Part>, worth: Worth, use: Use? = none }

// One of a copy's processes, and the followers that would go with it. `stake` is the highest
// priority among those that would be missed.
pub data Part { place: Place, followers: List<Process> = [], stake: Int = no_stake }

pub const no_stake = -1

// This is the whole order in which copies are kept, so the last goes first. Those of most use are
// kept, then those with most at stake, then those of most worth, and then the oldest.
fn Spare.rank(self) -> (Int, Int, Int, Str) {
  use = if @use is some(known) { Int(known) } else { 0 }
  (-use, -@stake(), -Int(@worth), @parts[0].place.id[..])
}

pub fn Spare.stake(self) -> Int {
  var stake = no_stake
  for part in @parts { stake = max(stake, part.stake) }
  stake
}

// What a copy is to the processes that are running, from least to most. One that's `idle` isn't
// running, and no running follower needs it. One that's `anchored` is a running follower that
// couldn't move, or is needed by one.
pub type Use = idle | in_use | anchored

// What a copy is worth to its application, from least to most. One that's `unreplaced` is running
// on a draining host, and has no replacement.
pub type Worth = reserved | blocked | starting | unreplaced | outdated | running

// What it takes to rank one application's copies. Ending a drain gives hundreds of applications a
// surplus, so each looks only at its own moves and its followers'. Those are the `concerned`.
type Survey {
  cluster: read Cluster,
  followers: Map<Text, List<Process>>,  // by host
  concerned: Set<Text>,
  under_way: Map<MoveId, Move>,
  uncounted: Set<ProcessId>,
}

fn Survey.new(cluster: Cluster, app: Str, copies: [(Text, Process)]) -> Survey {
  var followers = Map<Text, List<Process>>(), concerned = Set<Text>.of([app])
  for host in Set.of(copies.map(it => it.0[..])) {
    followers[host] = neighbors.followers(cluster.hosts[host], app)
    for follower in followers[host] { concerned.add(follower.template.app) }
  }

  under_way = moves.under_way_of(cluster.hosts, it => concerned.has(it))
  uncounted = moves.uncounted(under_way)
  Survey { cluster, followers, concerned, under_way, uncounted }
}

// Returns none if the process is part of a copy that another process counts for.
fn Survey.spare(self, host: Str, process: Process) -> Spare? {
  if @uncounted.has(process.id) { return none }
  var spare = Spare {
    parts: [Part { place: Place { host, id: process.id } }],
    worth: @worth(@cluster.hosts[host], process),
  }

  move = @under_way.get(process.move else return spare) else return spare
  for other in move.uncounted() {
    spare.parts.push(Part { place: Place { host: other.host, id: other.process.id } })
  }

  // An old copy that can't start is worth what its replacement is.
  if spare.worth is :reserved | :blocked and move.replacement is some(next) {
    spare.worth = @worth(@cluster.hosts[next.host], next.process)
  }

  spare
}

fn Survey.worth(self, host: Host, process: Process) -> Worth {
  if not process.is_assigned() { return :reserved }
  if host.is_blocked(process) { return :blocked }
  if not process.is_running { return :starting }
  if process.move is some(id) and @under_way.get(id) is some(move) and move.replacement is none {
    return :unreplaced
  }

  app = @cluster.apps[process.template.app]
  if process.template.is_outdated(app) { :outdated } else { :running }
}

// Any copy of a companion will do, so a host's followers go only with the last to go from there.
fn Survey.add_followers(self, edit spares: [Spare]) {
  var last_to_go = Map<Text, Int>()
  for at, spare in spares {
    for part in spare.parts {
      edit last = last_to_go.get_or_insert(part.place.host, at)
      if spare.rank() < spares[last].rank() { last = at }
    }
  }

  all = @tally_all()
  for host, at in last_to_go {
    edit part = spares[at].parts.first_where(it => it.place.host == host) else panic("it's there")
    part.followers = @followers[host]
    part.stake = @stake(@cluster.hosts[host], part.followers, all)
  }
}

// A follower isn't missed if its application has enough other copies that are just as good.
fn Survey.stake(self, host: Host, followers: [Process], all: Tally) -> Int {
  var going = Tally()
  @tally(host, followers, edit going)
  missed = going.filter_map((key, count) => {
    app = @cluster.apps[key.0]
    if all[key] - count < app.copies { Int(app.priority) } else { none }
  })

  missed.max() else no_stake
}

// How many copies of each follower are worth at least so much.
type Tally = Map<(Text, Worth), Int>

fn Survey.tally_all(self) -> Tally {
  var all = Tally()
  for _, host in @cluster.hosts {
    if host.contact is :lost { continue }
    followers = host.processes.filter(
      it => not it.template.companions.is_empty() and @concerned.has(it.template.app)
    )

    @tally(host, followers, edit all)
  }

  all
}

fn Survey.tally(self, host: Host, followers: [Process], edit tally: Tally) {
  for process in followers {
    if not process.is_staying() or @uncounted.has(process.id) { continue }
    if not @cluster.apps.has(process.template.app) { continue }
    for level in Worth.all[..=Int(@worth(host, process))] {
      tally.increment((copy process.template.app, level))
    }
  }
}
