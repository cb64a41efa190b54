// What a plan keeps track of while it places copies, so that it needn't count them again.
part of planner

// The maps are by application.
data Pass {
  placed: Map<Text, Int>,
  vacancies: Vacancies,

  // The reservations that were there when it began, and may be relocated. An outdated one is left
  // to its update, which is undone if the replacement loses its place.
  stuck: Map<Text, List<Place>>,

  resumable: Map<Text, List<Place>>,
  living_moves: Set<MoveId>,  // those whose copy still has a place, even if the move is over
  changed_hosts: List<Text>,  // one entry for each change, in order
  rejections: Map<Text, Rejection>,

  // The applications that have just been given a place, or have a copy to spare again.
  news: List<Text> = [],

  // The reservations that it has made for missing, blocked or draining copies, each with its host.
  reserved: Map<Text, Map<ProcessId, Text>> = Map(),

  // The reservations that it has made room for, and the processes that it stopped to do so.
  displacers: Map<ProcessId, List<ProcessId>> = Map(),

  // The reservations that came with companions, and those companions' reservations.
  brought: Map<ProcessId, List<ProcessId>> = Map(),
}

// `before` is the cluster as the last plan left it.
fn Pass.new(cluster: Cluster, before: Cluster) -> Pass {
  hosts = cluster.hosts
  unchanged = Frozen.of(Set.of(cluster.still_rejected(before)))
  Pass {
    placed: cluster.placed_copies(),
    vacancies: cluster.vacancies(),
    stuck: cluster.places(
      (host, it) => not host.is_draining
        and not it.is_assigned()
        and not it.template.is_outdated(cluster.apps[it.template.app])
    ),
    resumable: cluster.places((_, it) => it.may_resume()),
    living_moves: moves.living(hosts),
    changed_hosts: hosts.keys().filter(name => before.hosts.get(name) != hosts.get(name)),
    rejections: Map.of(
      unchanged.keys(),
      name => (copy name, Rejection { at: 0, tried: unchanged }),
    ),
  }
}

// Every host rejected an application, even with any of the companions that were `tried`. `at` is
// how many changes there had been.
data Rejection { at: Size, tried: Frozen<Set<Text>> }

// The applications that every host rejected in the last plan, and that haven't changed since.
fn Cluster.still_rejected(self, before: Cluster) -> List<Text> {
  placed = before.placed_copies()
  @apps.keys().filter(name => {
    before.apps.get(name) == @apps.get(name) and (placed.get(name) else 0) < @apps[name].copies
  })
}

fn Pass.record_rejection(edit self, search: Search) {
  if not search.choices.is_empty() or search.has_ruled_out { return }
  tried = Frozen.of(Set.of(search.tried))
  @rejections[search.demand.template.app] = Rejection { at: @changed_hosts.size, tried }
}

// Records that a process is no longer staying on this host, which isn't draining.
fn Pass.forget(edit self, host: Str, process: Process) {
  app = process.template.app
  if @vacancies.filled_by(process) is some(move) {
    @vacancies.reopen(app, move)
  } else {
    @placed[app] -= 1
    if process.move is some(over) { _ = @living_moves.swap_remove(over) }
  }

  @changed_hosts.push(host)
  if process.is_assigned() {
    @resumable.get_or_insert(app, []).push(Place { host, id: process.id })
  } else if edit @stuck.get(app) is some(places) {
    places.retain(place => place.id != process.id)
  }
}

// A replacement has a `move`, and is no extra copy.
fn Pass.count_in(edit self, host: Str, app: Str, move: MoveId?) {
  if move is some(id) { @vacancies.fill(app, id) } else { @placed.increment(app) }
  @changed_hosts.push(host)
}

// The processes that this plan stopped for a reservation, and that are still to stop.
fn Pass.victims_of(self, host: Host, id: ProcessId) -> List<ProcessId> {
  victims = @displacers.get(id) else return []
  victims.filter(it => host.process(it)?.is_staying() == false)
}

// How many of the application's copies have no place.
fn Cluster.missing(self, app: Str, pass: Pass) -> Int {
  @apps[app].copies - (pass.placed.get(app) else 0)
}
