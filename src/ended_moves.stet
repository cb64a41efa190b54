// A move can end with both of its processes still staying: when a drain ends, or when a lost host
// comes back with an earlier replacement. They're all copies from then on, so some are surplus.
// This remembers which were which, and revises a scale-down's order to suit.
import ./app { all_companions }
import ./host { Process }
import ./ids { ProcessId }
import ./moves
import ./neighbors
import ./planner { Cluster, Place }
import ./surplus { Spare, Use }

// `outrun` are the replacements that have yet to run, though their copy is running on a host that
// isn't draining. The other fields are empty unless a drain has just ended, on `host`.
pub type EndedMoves {
  outrun: Set<ProcessId>,
  pub readonly host: Text? = none,
  pub readonly were_down: Map<Text, Int> = Map(),  // as `Cluster.down_copies` was until then

  // Each process that was staying on any draining host, with its replacement's place if it had one.
  replacements: Map<ProcessId, Place?> = Map(),
}

// Call this before the plan takes any process out of its move.
pub fn EndedMoves.new(cluster: Cluster, ended_drain: Text?) -> EndedMoves {
  outrun = outrun_replacements(cluster)
  host = ended_drain else return EndedMoves { outrun }
  var in_drain = copy cluster
  in_drain.hosts[host].set_draining(true)
  var ended = EndedMoves { outrun, host, were_down: in_drain.down_copies() }
  for _, move in moves.under_way(in_drain.hosts) {
    place = move.replacement.map(it => Place { host: it.host, id: it.process.id })
    for member in [move.old_copy] + move.stranded { ended.replacements[member.process.id] = place }
  }

  ended
}

fn outrun_replacements(cluster: Cluster) -> Set<ProcessId> {
  best = moves.replacements(cluster.hosts, _ => true)
  var outrun = Set<ProcessId>()
  for _, host in cluster.hosts {
    if host.is_draining { continue }
    for process in host.processes {
      move = process.move else continue
      if not process.is_running and best.get(move)?.process.is_running == true {
        outrun.add(process.id)
      }
    }
  }

  outrun
}

// Changes what `Spare.rank` goes by, so that no copy is taken down for a move that didn't finish.
pub fn EndedMoves.revise(self, cluster: Cluster, edit spares: [Spare]) {
  // No follower keeps a replacement that's outrun, or the copy that it was to replace could go.
  for edit spare in spares {
    for edit part in spare.parts {
      if @outrun.has(part.place.id) { part.stake = surplus.no_stake }
    }
  }

  if @host is none { return }
  for edit spare in spares {
    going = spare.parts.flat_map(it => [copy cluster.process_at(it.place)] + it.followers)
    spare.use = @use_of(cluster, going)
  }

  // If an anchored copy would have gone, its own replacement goes instead, and not some third copy.
  // The followers that had moved may be able to come back, where that one's might have nowhere to
  // go.
  for anchor in spares.filter(it => it.use == :anchored) {
    replacement = @replacement_of(anchor.parts[0].place.id) else continue
    edit spare =
      spares.first_where(it => it.parts.any(part => part.place == replacement)) else continue
    for edit part in spare.parts { part.stake = min(part.stake, anchor.stake()) }
  }
}

fn EndedMoves.replacement_of(self, id: ProcessId) -> Place? { copy (try @replacements.get(id)) }

// `going` is a copy's processes, and the followers that would go with them.
fn EndedMoves.use_of(self, cluster: Cluster, going: [Process]) -> Use {
  if going.any(it => @is_unmoved(cluster, it)) { return :anchored }
  if going.any(it => it.is_running) { :in_use } else { :idle }
}

// Whether it's a running follower whose replacement has no place, or has just lost it.
fn EndedMoves.is_unmoved(self, cluster: Cluster, process: Process) -> Bool {
  if not process.is_running or process.template.companions.is_empty() { return false }
  replacement = @replacements.get(process.id) else return false
  place = replacement else return true
  cluster.hosts[place.host].process(place.id)?.is_staying() != true
}

// The applications that the unmoved followers need.
pub fn EndedMoves.companions_of_unmoved(self, cluster: Cluster) -> Set<Text> {
  var followers = Set<Text>(), companions = Set<Text>()
  if @host is none { return companions }
  for _, host in cluster.hosts {
    for process in host.processes {
      if @is_unmoved(cluster, process) { followers.add(process.template.app) }
    }
  }

  for name in followers { companions.add_all(all_companions(cluster.apps, name)) }
  companions
}

// A copy that's still on the move may now have two replacements, one of them on the host whose
// drain has ended. If one is of less use, it's that one that has to leave the move.
pub fn EndedMoves.lesser_replacements(self, cluster: Cluster) -> List<Place> {
  host = @host else return []
  cluster.hosts[host].processes.filter_map(process => {
    (own, other) = (Place { host, id: process.id }, try @replacement_of(process.id))
    lead = Int(@use_at(cluster, own)) - Int(@use_at(cluster, other))
    if lead == 0 { none } else if lead > 0 { other } else { own }
  })
}

fn EndedMoves.use_at(self, cluster: Cluster, place: Place) -> Use {
  host = cluster.hosts[place.host]
  process = cluster.process_at(place)

  // As in a scale-down, followers go by the best copy on their host.
  if not neighbors.is_best_copy_of_companion(host, process) { return @use_of(cluster, [process]) }
  @use_of(cluster, [process] + neighbors.followers(host, process.template.app))
}
