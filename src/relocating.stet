// A stop may hang, so a copy that's reserved or blocked is relocated if another host can start it
// now. That's no move, as a drain's is: the old place is given up at once.
part of planner

// A reservation goes only if that's no worse for its spread.
fn Cluster.relocate(
  edit self,
  demand: Demand,
  places: [Place],
  demands: Map<Text, Demand>,
  edit pass: Pass,
  edit ids: Ids,
) {
  claim frees_nothing(old @hosts, @hosts)

  // A drain's replacements can bring companions that other copies can't, so they search apart.
  for is_replacement in [false, true] {
    alike = places.filter(place => {
      @hosts[place.host].process(place.id) is some(it)
        and (pass.vacancies.filled_by(it) is not none) == is_replacement
    })

    if alike.any(place => @may_leave(place)) {
      @relocate_alike(Demand { ..copy demand, is_replacement }, alike, demands, edit pass, edit ids)
    }
  }
}

fn Cluster.relocate_alike(
  edit self,
  demand: Demand,
  places: [Place],
  demands: Map<Text, Demand>,
  edit pass: Pass,
  edit ids: Ids,
) {
  claim frees_nothing(old @hosts, @hosts)

  var search = @search(demand, :now, demands, pass)
  for place in places {
    invariant frees_nothing(old @hosts, @hosts)

    if search.choices.is_empty() { return }
    if not @may_leave(place) { continue }
    process = copy @process_at(place)
    most_copies = if process.is_assigned() {
      none
    } else {
      demand.most_to_leave(@hosts[place.host])
    }

    chosen = @choose(edit search, edit pass, most_copies) else continue
    edit host = @hosts[place.host]
    host.stop(place.id, if process.is_assigned() { :host_blocked } else { :not_needed })
    move = pass.vacancies.filled_by(process)
    pass.forget(place.host, process)
    id = @take_choice(demand, chosen, move, edit pass, edit ids)
    if process.is_assigned() {
      pass.reserved.get_or_insert(demand.template.app, Map())[id] = chosen.host
      pass.news.push(demand.template.app)
    }

    search.reconsider(chosen.host, @hosts[chosen.host])
  }
}

// Whether the copy is still waiting there, and nothing needs it as a companion.
fn Cluster.may_leave(self, place: Place) -> Bool {
  host = @hosts[place.host]
  process = @process_at(place)

  // Of a companion's reservations, the oldest is the one that its followers are queued behind.
  if not process.is_assigned() {
    return not neighbors.oldest_copies_of_companions(host).has(place.id)
  }

  // Blocked copies leave one at a time, and whichever is left will do.
  if not host.is_blocked(process) or neighbors.is_only_copy_of_companion(host, process) {
    return false
  }

  if not host.is_available() { return true }

  // Its companion may be a reservation that starts as soon as the plan ends.
  var started = copy host
  started.start_reserved()
  started.is_blocked(process)
}

// What it takes to tell whether a plan has relocated a blocked copy in vain, and to do better on
// the next try. The maps are by application.
data Relocations {
  are_possible: Bool,
  were_staying: Set<ProcessId>,
  earlier: Map<Text, List<Place>>,          // the blocked copies that earlier plans stopped
  allowed: Map<Text, List<Place>> = Map(),  // the only ones that may go, if a try was spoiled
}

// Call this before the plan has changed anything.
fn Relocations.new(cluster: Cluster) -> Relocations {
  // The plan's own stops may block any process that isn't running.
  are_possible = cluster.hosts.any((_, host) => host.processes.any(it => not it.is_running))
  Relocations {
    are_possible,
    were_staying: if are_possible { cluster.staying_ids() } else { Set<ProcessId>() },
    earlier: cluster.stopped_as_blocked(),
  }
}

fn Cluster.stopped_as_blocked(self) -> Map<Text, List<Place>> {
  @places((_, it) => it.stage is :stopping(:host_blocked))
}

// The blocked copies that may be relocated. One on a draining host is left to the drain.
fn Relocations.candidates(self, cluster: Cluster) -> Map<Text, List<Place>> {
  var blocked = cluster.places((host, it) => not host.is_draining and host.is_blocked(it))
  for app, places in @allowed { blocked[app] = places }
  blocked
}

// Each blocked copy that the plan has stopped needs another in its stead. If an application has
// gained too few, only so many are allowed from then on, and this returns true.
fn Relocations.drop_spoiled(edit self, cluster: Cluster) -> Bool {
  stopped = cluster.stopped_as_blocked()
  if stopped == @earlier { return false }
  gained = @gained_copies(cluster)
  var has_dropped_any = false
  for app, places in stopped {
    relocated = places.filter(it => @earlier.get(app)?.has(it) != true)
    count = max(gained.get(app) else 0, 0)
    if count >= relocated.size { continue }

    // Several may have kept each other from starting, where one alone wouldn't.
    @allowed[app] = copy relocated[..if count == 0 and relocated.size > 1 { 1 } else { count }]
    has_dropped_any = true
  }

  has_dropped_any
}

// Counts the new copies that have started or that a follower has joined, less an update's.
fn Relocations.gained_copies(self, cluster: Cluster) -> Map<Text, Int> {
  var gained = Map<Text, Int>()
  for _, host in cluster.hosts {
    for process in host.processes {
      app = process.template.app
      if @were_staying.has(process.id) {
        if process.stage is :stopping(:outdated) { gained.get_or_insert(app, 0) -= 1 }
      } else if process.stage is :active
          or (process.stage is :reserved and neighbors.is_followed(host, app)) {
        gained.increment(app)
      }
    }
  }

  gained
}
