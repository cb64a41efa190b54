// Replaces the copies that have an earlier command or size, one of each application at a time.
part of planner

// The applications that have an outdated process, even one that's stopping or lost.
fn Cluster.updating_apps(self) -> Set<Text> {
  outdated =
    @places((_, it) => @apps.get(it.template.app) is some(app) and it.template.is_outdated(app))

  Set.of(outdated.keys())
}

// It has a `move` if the old copy was a drain's replacement, as the new one then is.
data Update { app: Text, old_copy: Place, move: MoveId? }

// Replaces one outdated copy, unless the update has to wait (src/awaited.stet). A copy whose
// replacement has nowhere to go keeps running.
fn Cluster.replace_outdated(edit self, demand: Demand, edit pass: Pass, edit ids: Ids) -> Update? {
  claim frees_nothing(old @hosts, @hosts)

  outdated = @due_for_update(demand.template.app, pass)
  if outdated.is_empty() { return none }
  ranked = @for_update(demand, outdated.map(it => copy it.0), pass)
  anywhere = @choices(ranked)
  for (name, process) in outdated.sorted_by(((_, process)) => process.is_running) {
    var host = copy @hosts[name]
    has_to_stay = is_updated_in_place(host, process, demand.is_spread)
    var choices = anywhere.filter(it => not has_to_stay and it.host != name)
    host.stop(process.id, :outdated)
    if Choice.of(name, host, ranked) is some(in_place) { choices.push(in_place) }
    at = choice.best(choices) else continue

    @hosts[name] = host
    move = pass.vacancies.filled_by(process)
    pass.forget(name, process)
    is_in_place = choices[at].host == name
    id = @take_choice(demand, choices[at], move, edit pass, edit ids)
    if is_in_place { pass.displacers.get_or_insert(id, []).push(process.id) }
    return Update { app: demand.template.app, old_copy: Place { host: name, id: process.id }, move }
  }

  none
}

// Whether an outdated copy has to be replaced on its own host, so that its followers can stay. The
// oldest does, and each is that in its turn, so a companion keeps all its copies there. A spread
// one has to be free to leave, and keeps just the last that's running, if any is.
pub fn is_updated_in_place(host: Host, process: Process, is_spread: Bool) -> Bool {
  app = process.template.app
  if is_spread
      and host.processes.any(it => it.is_staying() and it.is_running and it.template.app == app) {
    return neighbors.is_only_running_copy_of_companion(host, process)
  }

  neighbors.oldest_copies_of_companions(host).has(process.id)
}

// The demand that ranks the hosts for an update, which has outdated copies on `hosts`. Copies that
// are spreading out from beside a follower look for room only for followers that want a place.
fn Cluster.for_update(self, demand: Demand, hosts: [Text], pass: Pass) -> Demand {
  app = demand.template.app
  is_leaving_follower =
    demand.is_spread and Set.of(hosts).any(it => neighbors.is_followed(@hosts[it], app))
  if not is_leaving_follower { return copy demand }
  followers =
    demand.followers.filter(it => @missing(it.app, pass) + pass.vacancies.of(it.app).size > 0)
  Demand { ..copy demand, followers }
}

fn Cluster.choices(self, demand: Demand) -> List<Choice> {
  @hosts.filter_map((name, host) => Choice.of(name, host, demand))
}

// Whether the replacement has lost its place, or an earlier one has come back that isn't running.
// That doesn't matter if more important copies have needed the old one's room.
fn Cluster.is_spoiled(self, update: Update) -> Bool {
  host = @hosts[update.old_copy.host]
  if host.process(update.old_copy.id) is some(old_copy)
      and old_copy.stage is :stopping(:displaced(_)) {
    return is_kept_out_by_equals(old_copy, host)
  }

  coming = @progress(update.app).awaited
    .map(((_, process)) => copy process)
    .filter(it => not it.template.is_outdated(@apps[update.app]))
  not coming.any(it => it.move == update.move) or coming.any(it => it.is_assigned())
}

// Whether it would fit, but for reservations that are no more important.
fn is_kept_out_by_equals(process: Process, host: Host) -> Bool {
  // They all go at once, so one copy of each companion has to be picked to stay.
  kept = neighbors.oldest_copies_of_companions(host)
  var without = copy host
  for other in host.processes {
    if other.is_assigned() or kept.has(other.id) { continue }
    if other.template.priority <= process.template.priority { without.stop(other.id, :not_needed) }
  }

  fit.assess(without, process.template) is :now | :after_stops
}
