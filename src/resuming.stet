// A stop can turn out to be needless, as when a second victim leaves room for the first. It's
// called off if its host hasn't been told, and the copy hasn't been replaced.
part of planner

fn Cluster.resume_needless_stops(edit self, app: Str, edit pass: Pass, edit ids: Ids) {
  claim frees_nothing(old @hosts, @hosts)

  places = pass.resumable.swap_remove(app) else return
  var has_more_to_drain = false, spared_outdated = 0

  // The latest go first, so that one of this plan's victims isn't stopped in an earlier one's
  // place.
  for place in reverse places {
    invariant frees_nothing(old @hosts, @hosts)

    reprieve = @reprieve(place, pass) else {
      pass.resumable.get_or_insert(app, []).insert(0, place)
      continue
    }

    if @process_at(place).stage is :stopping(:outdated) { spared_outdated += 1 }
    if @hosts[place.host].is_draining { has_more_to_drain = true }
    @resume(place, reprieve, edit pass, edit ids)
  }

  // A companion that's back on a draining host needs a replacement, and not its reservation there.
  if has_more_to_drain {
    @leave_draining_hosts(stops_replaced: false)
    pass.placed = @placed_copies()
    pass.vacancies = @vacancies()
  }

  @forget_given_up(app, spared_outdated)
}

// The reservations that have to be canceled for a stop to be called off. Those `in_the_way` are on
// its own host. A `successor` may be on any, and would be one copy too many.
data Reprieve { in_the_way: List<Process>, successor: Place? = none }

// Returns none if the process has to stop after all.
fn Cluster.reprieve(self, place: Place, pass: Pass) -> Reprieve? {
  host = @hosts[place.host]
  process = @process_at(place)
  app = process.template.app
  if pass.has_moved_on(host, process) { return none }
  if @is_missed(host, process, pass) {
    return Reprieve { in_the_way: try pass.in_the_way(host, process, @apps[app]) }
  }

  // Its application has enough copies, so it stays only in place of a reservation. That's one that
  // would restart it where it is, or for a victim, any that can go.
  restart = if may_stand_in(process, @apps[app]) { pass.restart_on(host, app) } else { none }
  if restart is none and process.stage is not :stopping(:displaced(_)) { return none }
  in_the_way = try pass.in_the_way(host, process, @apps[app])
  if in_the_way.any(it => it.template.app == app) { return Reprieve { in_the_way } }
  if restart is some(twin) { return Reprieve { in_the_way: in_the_way + [twin] } }
  if host.would_block(process) { return none }
  move = if host.is_draining { none } else { copy process.move }
  Reprieve { in_the_way, successor: try @reservation_to_cancel(app, move, pass) }
}

// Whether a process that's stopping would fill a gap, as a copy or as the replacement that it was.
fn Cluster.is_missed(self, host: Host, process: Process, pass: Pass) -> Bool {
  app = process.template.app
  if @missing(app, pass) > 0 { return not pass.has_moved_on(host, process) }
  not host.is_draining and pass.vacancies.is_open_to(process) and may_stand_in(process, @apps[app])
}

// Whether a process that's stopping has left a draining host, and its copy lives on elsewhere. To
// call off that stop would give the host another copy.
fn Pass.has_moved_on(self, host: Host, process: Process) -> Bool {
  host.is_draining and process.move is some(id) and @living_moves.has(id)
}

// Whether a process that's stopping may stay in place of a new one.
fn may_stand_in(process: Process, app: App) -> Bool {
  process.stage is :stopping(:displaced(_)) or not process.template.is_outdated(app)
}

// A copy that this plan has put on the host, and stopped nothing for. A group makes room for all
// its members at once, so one that's stopping there may then be able to stay instead.
fn Pass.restart_on(self, host: Host, app: Str) -> Process? {
  reserved = try @reserved.get(app)
  host.processes.last_where(it => reserved.has(it.id) and @victims_of(host, it.id).is_empty())
}

// The reservations that have to go for a stopping process to stay, or none if it can't. It comes
// before this plan's that are no more important, unless something was stopped for them. It also
// takes earlier, lesser ones, but not if it's outdated, since it may then be replaced at once.
fn Pass.in_the_way(self, host: Host, process: Process, app: App) -> List<Process>? {
  // A quick test, since each follower asks this about each of its companions' victims.
  kept =
    host.load(it => it.is_staying() and (it.is_assigned() or it.template.priority > app.priority))
  if not host.offer.covers(kept.plus(process.template)) { return none }

  found = fit.assess_among(host, process.template, it => {
    is_behind = if @reserved.get(it.template.app)?.has(it.id) == true {
      it.template.priority <= app.priority
    } else {
      it.template.priority < app.priority and not process.template.is_outdated(app)
    }

    // A draining host has a reservation only for the sake of a copy that's assigned.
    is_behind
      and not host.is_draining
      and not it.is_assigned()
      and @victims_of(host, it.id).is_empty()
  })

  match found {
    :now | :after_stops => []
    :displacing(reservations) => reservations
    :rejected(_) => none
  }
}

// Finds one of the application's reservations that can go. One that this plan has displaced
// something for has to stay, or that would have been in vain. So does a drain's replacement, unless
// it's in this `move`.
fn Cluster.reservation_to_cancel(self, app: Str, move: MoveId?, pass: Pass) -> Place? {
  for name, host in @hosts {
    if host.is_draining { continue }
    reserved = host.processes.last_where(it => {
      not it.is_assigned()
        and it.template.app == app
        and (it.move == move or pass.vacancies.filled_by(it) is none)
    }) else continue

    if pass.displacers.has(reserved.id) { continue }

    // Of a companion's reservations, the oldest is the one that its followers are queued behind.
    if neighbors.oldest_copies_of_companions(host).has(reserved.id) { continue }
    return Place { host: name, id: reserved.id }
  }

  none
}

fn Cluster.resume(edit self, place: Place, reprieve: Reprieve, edit pass: Pass, edit ids: Ids) {
  claim frees_nothing(old @hosts, @hosts)

  process = copy @process_at(place)
  app = process.template.app
  if reprieve.successor is some(other) { @cancel(other, edit pass) }
  var vacated: MoveId? = none
  for reserved in reprieve.in_the_way {
    invariant frees_nothing(old @hosts, @hosts)

    if reserved.template.app == app { vacated = pass.vacancies.filled_by(reserved) }
    @cancel(Place { host: place.host, id: reserved.id }, edit pass)
  }

  @hosts[place.host].resume(place.id)
  if @hosts[place.host].is_draining {
    @hosts[place.host].set_move(place.id, ids.next())
    pass.count_in(place.host, app, none)
  } else {
    @rejoin(place, process, vacated, edit pass)
  }

  pass.news.push(app)
}

fn Cluster.cancel(edit self, reservation: Place, edit pass: Pass) {
  claim frees_nothing(old @hosts, @hosts)

  pass.forget(reservation.host, @process_at(reservation))
  @hosts[reservation.host].stop(reservation.id, :not_needed)
}

// Counts in a process whose stop has been called off, on a host that isn't draining. If it has
// taken the place of a replacement, `vacated` is that one's move.
fn Cluster.rejoin(edit self, place: Place, process: Process, vacated: MoveId?, edit pass: Pass) {
  claim frees_nothing(old @hosts, @hosts)

  app = process.template.app
  move = if pass.vacancies.is_open_to(process) {
    process.move
  } else if @missing(app, pass) > 0 {
    none
  } else {
    vacated
  }

  // A copy that was running all along is no reason to stop another, while a third has yet to start.
  var heir = copy place
  if move is not none and move != process.move and process.is_running {
    for (host, other) in @copies_of(app) {
      if not other.is_running
          and not @hosts[host].is_draining
          and pass.vacancies.filled_by(other) is none {
        heir = Place { host, id: other.id }
      }
    }
  }

  @hosts[place.host].set_move(place.id, none)
  @hosts[heir.host].set_move(heir.id, move)
  pass.count_in(place.host, app, move)
}
