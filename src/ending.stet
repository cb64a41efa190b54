// What a plan has to know when a drain has just ended. The old copies and their replacements are
// all copies by then, and the hosts no longer show which were which.
import ./app { all_companions }
import ./host { Process }
import ./ids { ProcessId }
import ./moves
import ./neighbors
import ./planner { Cluster, Place }

// `host` is the one whose drain has ended. `replacements` has each process that was staying there
// or on another draining host, with the place of its replacement if it had one.
pub type Ending {
  pub readonly host: Text,
  pub readonly were_down: Map<Text, Int>,  // as `Cluster.down_copies` was until then
  replacements: Map<ProcessId, Place?> = Map(),
}

pub fn Ending.new(cluster: Cluster, host: Str) -> Ending {
  var in_drain = copy cluster
  in_drain.hosts[host].set_draining(true)
  var ending = Ending { host, were_down: in_drain.down_copies() }
  for _, move in moves.under_way(in_drain.hosts) {
    place = move.replacement.map(it => Place { host: it.host, id: it.process.id })
    for member in [move.old_copy] + move.stranded { ending.replacements[member.process.id] = place }
  }

  ending
}

pub fn Ending.replacement_of(self, id: ProcessId) -> Place? { copy (try @replacements.get(id)) }

// Whether it's a running follower whose replacement has no place, or has just lost it.
fn Ending.is_unmoved(self, cluster: Cluster, process: Process) -> Bool {
  if not process.is_running or process.template.companions.is_empty() { return false }
  replacement = @replacements.get(process.id) else return false
  place = replacement else return true
  cluster.hosts[place.host].process(place.id)?.is_staying() != true
}

// What a copy is to the processes that are running, from least to most. One that's `idle` isn't
// running, and no running follower needs it. One that's `anchored` is an unmoved follower, or is
// needed by one.
pub type Use = idle | in_use | anchored

// `going` is the copy's process, and the followers that would go with it.
pub fn Ending.use_of(self, cluster: Cluster, going: [Process]) -> Use {
  if going.any(it => @is_unmoved(cluster, it)) { return :anchored }
  if going.any(it => it.is_running) { :in_use } else { :idle }
}

// A copy that's still on the move may now have two replacements, one of them on this host. If one
// is of less use, it's that one that has to leave the move, and may be surplus.
pub fn Ending.lesser_replacements(self, cluster: Cluster) -> List<Place> {
  cluster.hosts[@host].processes.filter_map(process => {
    (own, other) = (Place { host: @host, id: process.id }, try @replacement_of(process.id))
    lead = Int(@use_at(cluster, own)) - Int(@use_at(cluster, other))
    if lead == 0 { none } else if lead > 0 { other } else { own }
  })
}

fn Ending.use_at(self, cluster: Cluster, place: Place) -> Use {
  host = cluster.hosts[place.host]
  process = host.processes[host.position_of(place.id)]

  // As in a scale-down, followers go by the best copy on their host.
  if not neighbors.is_best_copy_of_companion(host, process) { return @use_of(cluster, [process]) }
  @use_of(cluster, [process] + neighbors.followers(host, process.template.app))
}

// The applications that the unmoved followers need.
pub fn Ending.companions_of_unmoved(self, cluster: Cluster) -> Set<Text> {
  var followers = Set<Text>(), companions = Set<Text>()
  for _, host in cluster.hosts {
    for process in host.processes {
      if @is_unmoved(cluster, process) { followers.add(process.template.app) }
    }
  }

  for name in followers { companions.add_all(all_companions(cluster.apps, name)) }
  companions
}
