// The steps of a plan that empty a draining host.
part of planner

// Gives each copy on a draining host a move. Any other process leaves its move if that's over, or
// has a better replacement, as it may when a lost host comes back.
fn Cluster.update_moves(edit self, ended: EndedMoves, edit ids: Ids) {
  claim frees_nothing(old @hosts, @hosts)

  for place in ended.lesser_replacements(self) { @hosts[place.host].set_move(place.id, none) }

  replacements = moves.replacements(@hosts, _ => true)
  var leaving = Set<MoveId>()
  for _, host in @hosts {
    if host.is_draining {
      leaving.extend(host.processes.filter_map(it => copy it.move))
    }
  }

  outgrown = @places((host, it) => {
    if not it.is_staying() { return false }
    id = it.move else return host.is_draining
    not host.is_draining
      and (not leaving.has(id)
        or (replacements.get(id) is some(best)
          and best.process.id != it.id
          and host.contact is not :lost))
  })

  for place in outgrown.values().flat_map(places => copy places) {
    edit host = @hosts[place.host]
    host.set_move(place.id, if host.is_draining { ids.next() } else { none })
  }
}

// A lost host's copies get ordinary replacements. If it's draining, each joins its copy's move, so
// that it won't be surplus if the host comes back before it runs.
fn Cluster.join_lost_moves(edit self) {
  claim frees_nothing(old @hosts, @hosts)

  if not @hosts.any((_, host) => host.is_draining and host.contact is :lost) { return }
  var lost = Map<MoveId, Text>(), replaced = Set<MoveId>()
  for _, host in @hosts {
    for process in host.processes {
      if not process.is_staying() { continue }
      move = process.move else continue
      if host.contact is not :lost {
        replaced.add(move)
      } else if host.is_draining {
        lost[move] = process.template.app
      }
    }
  }

  placed = @placed_copies()
  var coming = @places(
    (host, it) => host.contact is not :lost
      and it.is_staying()
      and not it.is_running
      and it.move is none
  )
  for move, app in lost {
    if replaced.has(move) or placed.get(app) != @apps.get(app)?.copies { continue }
    edit places = coming.get(app) else continue
    newest = places.swap_remove(places.find_max_by(it => it.id[..]) else continue)
    @hosts[newest.host].set_move(newest.id, move)
  }
}

fn Cluster.leave_draining_hosts(edit self, stops_replaced: Bool) {
  claim frees_nothing(old @hosts, @hosts)

  under_way = moves.under_way(@hosts)
  updating = if under_way.is_empty() { Set<Text>() } else { @updating_apps() }
  for _, edit host in @hosts {
    if host.is_draining and host.contact is not :lost {
      unplaced = leave(edit host, under_way, stops_replaced)
      note_given_up(edit host, unplaced, updating)
    }
  }
}

// Gives up reservations and stranded replacements, and may stop the copies whose replacements are
// running. Each waits until nothing needs it, and a follower that goes may set its companion free.
// Returns the application of each copy that's left with no place.
fn leave(edit host: Host, under_way: Map<MoveId, Move>, stops_replaced: Bool) -> List<Text> {
  claim still_holds(old host, host)

  var unplaced = List<Text>()
  loop {
    var has_stopped_any = false
    for at in reverse 0..host.processes.size {
      process = host.processes[at]
      if not process.is_staying() { continue }
      move = under_way.get(process.move else continue) else continue
      is_old_copy = process.is_assigned() and move.old_copy.process.id == process.id
      if is_old_copy and not (stops_replaced and move.has_arrived()) { continue }

      // A follower mustn't lose a running companion, and be left with one that has yet to start.
      if neighbors.is_best_copy_of_companion(host, process) { continue }
      is_last = move.old_copy.process.id == process.id and move.replacement is none
      if is_last { unplaced.push(process.template.app) }
      host.stop(process.id, if is_old_copy { :drained } else { :not_needed })
      has_stopped_any = true
    }

    if not has_stopped_any { return unplaced }
  }
}

// A companion isn't needed by a follower that's to be stopped as drained when the plan ends.
pub fn Cluster.vacancies(self) -> Vacancies {
  under_way = moves.under_way(@hosts)
  var needed = Set<ProcessId>(), vacancies = Vacancies()
  for _, host in @hosts {
    if not host.is_draining { continue }
    var left = copy host
    _ = leave(edit left, under_way, stops_replaced: true)

    // Just one copy of each waits to be brought, so that the rest can go wherever they fit.
    needed.add_all(neighbors.oldest_copies_of_companions(left))
  }

  for id, move in under_way {
    Member { host, process } = move.old_copy
    must_be_brought = needed.has(process.id) or move.stranded.any(it => needed.has(it.process.id))
    vacancies.add(
      process.template.app,
      Vacancy { move: id, host, must_be_brought },
      is_filled: move.replacement is not none,
    )
  }

  vacancies
}

// Returns false if it has broken off, so that copies with no place can be first to join a companion
// that they couldn't bring themselves.
fn Cluster.place_replacements(
  edit self,
  app: Str,
  demands: Map<Text, Demand>,
  edit pass: Pass,
  edit ids: Ids,
) -> Bool {
  claim frees_nothing(old @hosts, @hosts)

  demand = Demand { ..demands[app], is_replacement: true }
  var search = @search(demand, :displacing, demands, pass)
  for vacancy in pass.vacancies.of(app).filter(it => not it.must_be_brought) {
    invariant frees_nothing(old @hosts, @hosts)

    chosen = @choose(edit search, edit pass) else break
    id = @take_choice(demand, chosen, vacancy.move, edit pass, edit ids)
    pass.reserved.get_or_insert(app, Map())[id] = chosen.host
    pass.news.push_unique(app)
    brought = chosen.brought.map(it => Text(it.app))
    if all_followers(brought, demands).any(it => @missing(it, pass) > 0) {
      pass.news += brought
      return false
    }

    search.reconsider(chosen.host, @hosts[chosen.host])
  }

  pass.record_rejection(search)
  true
}
