// Decides where copies run. It works on plain values, and knows nothing of HTTP or the store.
part companions, copies, drains, given_up, pass, placing, resuming, updates

import ./app { App, Template, all_companions }
import ./choice { Bringable, Choice, Demand, Way }
import ./ending { Ending }
import ./fit
import ./host { Host, Process, max_processes, still_holds }
import ./ids { Ids, MoveId, ProcessId }
import ./moves { Member, Move }
import ./neighbors
import ./surplus
import ./vacancies { Vacancies, Vacancy }

// Both are by name.
pub data Cluster { apps: Map<Text, App> = Map(), hosts: Map<Text, Host> = Map() }

// No step of a plan frees a process's resources, or adds or removes a host.
pub spec fn frees_nothing(before: Map<Text, Host>, after: Map<Text, Host>) -> Bool {
  every name: Text {
    match before.get(name) {
      none => not after.has(name)
      some(was) => after.get(name) is some(now) and still_holds(was, now)
    }
  }
}

// Brings the hosts as near as they can get to what's declared. `before` is the cluster as the last
// plan left it, and only saves work. `ended` is the host whose drain has just ended, if one has.
pub fn Cluster.plan(edit self, before: Cluster, ended: Text?, edit ids: Ids) {
  claim frees_nothing(old @hosts, @hosts)

  // The plan's own stops may block any process that isn't running.
  may_block = @hosts.any((_, host) => host.processes.any(it => not it.is_running))
  were_staying = if may_block { @staying_ids() } else { Set<ProcessId>() }
  @catch_up(ended, edit ids)
  may_give_up = @hosts.any((_, it) => it.is_draining or not it.given_up.is_empty())
  awaited = if may_give_up { @awaited_copies() } else { Map<Text, Int>() }

  // Copies are only reserved until the end, so the plan can change its mind without a stop. If its
  // later steps spoil an update or a blocked copy's move, it begins again without that one.
  var updating = @updating_apps(), movable = Map<Text, List<Place>>()
  were_moved = @places((_, it) => it.stage is :stopping(:host_blocked))
  loop {
    start = if updating.is_empty() and not may_block { none } else { some(copy @hosts) }
    updates = @place(before, updating, movable, edit ids)
    spoiled = updates.filter(update => @is_spoiled(update)).map(update => copy update.app)
    @start_reserved()
    if spoiled.is_empty() and not @drop_spoiled_moves(edit movable, were_staying, were_moved) {
      break
    }

    updating.retain(app => not spoiled.has(app))
    @hosts = start else panic("only an update or a move is spoiled")
  }

  @join_lost_moves()

  // This comes last, so that no step can take away a replacement whose old copy has been stopped.
  @leave_draining_hosts(stops_replaced: true)
  @trim_given_up(awaited)
}

// The steps that come before any copy is placed.
fn Cluster.catch_up(edit self, ended: Text?, edit ids: Ids) {
  claim frees_nothing(old @hosts, @hosts)

  @update_rules()
  @stop_rule_breakers()
  outrun = @outrun_replacements()
  ending = ended.map(name => Ending(self, name))
  @update_moves(ending, edit ids)
  @stop_surplus(outrun, ending)
  if ending is some(it) { @note_given_up(it) }
  @leave_draining_hosts(stops_replaced: false)
  @start_reserved()
}

// Places all the copies that it can, and replaces one of each application in `updating` if it can.
// It also moves blocked copies, but just those that are `movable` if that has their application.
fn Cluster.place(
  edit self,
  before: Cluster,
  take updating: Set<Text>,
  movable: Map<Text, List<Place>>,
  edit ids: Ids,
) -> List<Update> {
  claim frees_nothing(old @hosts, @hosts)

  var pass = Pass(self, before), updates = List<Update>()
  demands = @demands()
  order = demands.values().sorted_by(turn)
  loop {
    invariant frees_nothing(old @hosts, @hosts)

    changes_before = pass.changed_hosts.size
    var blocked = @places((host, it) => not host.is_draining and host.is_blocked(it))
    for app, places in movable { blocked[app] = places }
    for equals in order.chunks_by(demand => demand.template.priority) {
      // Needless stops are called off first, or a victim's room could go to one of its equals.
      for demand in equals {
        @resume_needless_stops(demand.template.app, edit pass, edit ids)
      }

      for demand in equals {
        app = demand.template.app
        stuck = (pass.stuck.get(app) else []).reversed()
        @move_waiting(demand, stuck, demands, edit pass, edit ids)
        @place_with_followers(demand, demands, edit pass, edit ids)

        // A blocked copy at least has a place, so it comes after those that have none.
        @move_waiting(demand, blocked.get(app) else [], demands, edit pass, edit ids)
        if updating.has(app) and @replace_outdated(demand, edit pass, edit ids) is some(update) {
          _ = updating.swap_remove(app)
          updates.push(update)
        }
      }

      for demand in equals {
        if pass.vacancies.free(demand.template.app) == 0 { continue }
        @place_with_followers(
          Demand { ..demand, is_replacement: true },
          demands,
          edit pass,
          edit ids,
        )
      }
    }

    if pass.changed_hosts.size == changes_before { return updates }
    pass.vacancies = @vacancies()
  }
}

fn Cluster.demands(self) -> Map<Text, Demand> {
  var demands = Map<Text, Demand>()
  for name, app in @apps {
    if app.copies > 0 {
      demands[name] = Demand {
        template: Frozen.of(app.template(name)),
        followers: [],
        is_spread: app.spread,
      }
    }
  }

  for name in demands.keys() {
    follower = copy demands[name].template
    for companion in follower.companions {
      if edit demands.get(companion) is some(demand) { demand.followers.push(follower) }
    }
  }

  demands
}

// Among equals, the hardest to place go first, so that the easy ones don't take their room.
fn turn(demand: Demand) -> (Int, Int, Int, Int, Str) {
  Template { priority, memory, cpu, companions, .. } = demand.template
  among_equals = turn_among_equals(not demand.followers.is_empty(), not companions.is_empty())
  (-priority, among_equals, -memory, -cpu, demand.template.app[..])
}

table turn_among_equals(is_companion: Bool, is_follower: Bool) -> Int {
  true  | false => 0
  true  | true  => 1
  false | true  => 2
  false | false => 3
}

fn Cluster.update_rules(edit self) {
  claim frees_nothing(old @hosts, @hosts)

  for _, edit host in @hosts {
    if host.contact is not :lost { host.update_rules(@apps) }
  }
}

fn Cluster.stop_rule_breakers(edit self) {
  claim frees_nothing(old @hosts, @hosts)

  for _, edit host in @hosts { neighbors.stop_rule_breakers(edit host) }
}

fn Cluster.start_reserved(edit self) {
  claim frees_nothing(old @hosts, @hosts)

  for _, edit host in @hosts { host.start_reserved() }
}

// Applications that are to have no copies go first, so that nothing is kept for their sake. Then
// come companions, so that a follower's surplus is the copies that are left without them. If a
// drain has ended, those that have to stay for a follower come before the rest, which can suit
// them.
fn Cluster.stop_surplus(edit self, outrun: Set<ProcessId>, ending: Ending?) {
  claim frees_nothing(old @hosts, @hosts)

  too_many = @placed_copies().filter_map((name, count) => {
    if count > (@apps.get(name)?.copies else 0) { name } else { none }
  })

  anchored = ending?.companions_of_unmoved(self) else Set<Text>()
  order = too_many.sorted_by(name => {
    ((@apps.get(name)?.copies else 0) > 0, not anchored.has(name), all_companions(@apps, name).size)
  })

  for app in order {
    invariant frees_nothing(old @hosts, @hosts)

    loop {
      places = surplus.next_to_stop(self, app, outrun, ending)
      if places.is_empty() { break }
      @stop_not_needed(places)
    }
  }
}

// Their followers go with them.
fn Cluster.stop_not_needed(edit self, places: [Place]) {
  claim frees_nothing(old @hosts, @hosts)

  for place in places { @hosts[place.host].stop(place.id, :not_needed) }

  for name in Set.of(places.map(it => copy it.host)) {
    invariant frees_nothing(old @hosts, @hosts)

    neighbors.stop_rule_breakers(edit @hosts[name])
  }
}

// A stop may hang, so a copy that's reserved or blocked gives up its place if another host can
// start it now, and that's no worse for a reservation's spread. An outdated reservation moves only
// by an update, which is undone if the replacement loses its place.
fn Cluster.move_waiting(
  edit self,
  demand: Demand,
  places: [Place],
  demands: Map<Text, Demand>,
  edit pass: Pass,
  edit ids: Ids,
) {
  claim frees_nothing(old @hosts, @hosts)

  // A drain's replacements can bring companions that other copies can't, so they search apart.
  for is_replacement in [false, true] {
    alike = places.filter(place => {
      @hosts[place.host].process(place.id) is some(it)
        and (pass.vacancies.filled_by(it) is not none) == is_replacement
    })

    if alike.any(place => @may_leave(place)) {
      @move_alike(Demand { ..copy demand, is_replacement }, alike, demands, edit pass, edit ids)
    }
  }
}

fn Cluster.move_alike(
  edit self,
  demand: Demand,
  places: [Place],
  demands: Map<Text, Demand>,
  edit pass: Pass,
  edit ids: Ids,
) {
  claim frees_nothing(old @hosts, @hosts)

  var search = @search(demand, :now, demands, pass)
  for place in places {
    invariant frees_nothing(old @hosts, @hosts)

    if search.choices.is_empty() { return }
    if not @may_leave(place) { continue }
    process = copy @process_at(place)
    most_copies = if process.is_assigned() {
      none
    } else {
      demand.most_to_leave(@hosts[place.host])
    }

    chosen = @choose(edit search, edit pass, most_copies) else continue
    edit host = @hosts[place.host]
    host.stop(place.id, if process.is_assigned() { :host_blocked } else { :not_needed })
    move = pass.vacancies.filled_by(process)
    pass.forget(place.host, process)
    id = @take_choice(demand, chosen, move, edit pass, edit ids)
    if process.is_assigned() {
      pass.reserved.get_or_insert(demand.template.app, Map())[id] = chosen.host
      pass.news.push(demand.template.app)
    }

    search.reconsider(chosen.host, @hosts[chosen.host])
  }
}

// Whether the copy is still waiting there, and nothing needs it as a companion.
fn Cluster.may_leave(self, place: Place) -> Bool {
  host = @hosts[place.host]
  process = @process_at(place)
  if not process.is_assigned() { return not neighbors.relied_on(host).has(place.id) }
  if not host.is_blocked(process) or neighbors.is_needed(host, process) { return false }
  if not host.is_available() { return true }

  // Its companion may be a reservation that starts as soon as the plan ends.
  var started = copy host
  started.start_reserved()
  started.is_blocked(process)
}

// Each blocked copy that the plan has moved needs another in its stead, that has started or that a
// follower has joined. If an application has too few, only so many are `movable`, and this returns
// true. Those that `were_moved` were stopped by an earlier plan.
fn Cluster.drop_spoiled_moves(
  self,
  edit movable: Map<Text, List<Place>>,
  were_staying: Set<ProcessId>,
  were_moved: Map<Text, List<Place>>,
) -> Bool {
  stopped = @places((_, it) => it.stage is :stopping(:host_blocked))
  if stopped == were_moved { return false }
  var gained = Map<Text, Int>(), has_dropped_any = false
  for _, host in @hosts {
    for process in host.processes {
      app = process.template.app
      if were_staying.has(process.id) {
        if process.stage is :stopping(:outdated) { gained.get_or_insert(app, 0) -= 1 }
      } else if process.stage is :active
          or (process.stage is :reserved and not neighbors.followers(host, app).is_empty()) {
        gained.increment(app)
      }
    }
  }

  for app, places in stopped {
    moved = places.filter(it => were_moved.get(app)?.has(it) != true)
    count = max(gained.get(app) else 0, 0)
    if count >= moved.size { continue }

    // Several may have kept each other from starting, where one alone wouldn't.
    movable[app] = copy moved[..if count == 0 and moved.size > 1 { 1 } else { count }]
    has_dropped_any = true
  }

  has_dropped_any
}
