// Decides where copies run. It works on plain values, and knows nothing of HTTP or the store.
// This file has the order of a plan, and each part has one kind of step.
part awaited, companions, copies, drains, given_up, pass, placing, relocating, resuming, updates

import ./app { App, Template, all_companions }
import ./choice { Bringable, Choice, Demand, Way }
import ./ended_moves { EndedMoves }
import ./fit
import ./host { Host, Process, max_processes, still_holds }
import ./ids { Ids, MoveId, ProcessId }
import ./moves { Member, Move }
import ./neighbors
import ./surplus
import ./vacancies { Vacancies, Vacancy }

// Both are by name.
pub data Cluster { apps: Map<Text, App> = Map(), hosts: Map<Text, Host> = Map() }

// No step of a plan frees a process's resources, or adds or removes a host.
pub spec fn frees_nothing(before: Map<Text, Host>, after: Map<Text, Host>) -> Bool {
  every name: Text {
    match before.get(name) {
      none => not after.has(name)
      some(was) => after.get(name) is some(now) and still_holds(was, now)
    }
  }
}

// Brings the hosts as near as they can get to what's declared. `before` is the cluster as the last
// plan left it, and only saves work. `ended_drain` names the host whose drain has just ended.
pub fn Cluster.plan(edit self, before: Cluster, ended_drain: Text?, edit ids: Ids) {
  claim frees_nothing(old @hosts, @hosts)

  relocations = Relocations(self)
  @catch_up(ended_drain, edit ids)
  were_down = @down_before_placing()
  @place_and_start(before, relocations, edit ids)
  @join_lost_moves()

  // This comes last, so that no step can take away a replacement whose old copy has been stopped.
  @leave_draining_hosts(stops_replaced: true)
  @trim_given_up(were_down)
}

// The steps that come before any copy is placed.
fn Cluster.catch_up(edit self, ended_drain: Text?, edit ids: Ids) {
  claim frees_nothing(old @hosts, @hosts)

  @update_rules()
  @stop_rule_breakers()
  ended = EndedMoves(self, ended_drain)
  @update_moves(ended, edit ids)
  @stop_surplus(ended)
  @note_given_up_at_end(ended)
  @leave_draining_hosts(stops_replaced: false)
  @start_reserved()
}

// No host has been told anything yet, so the plan can change its mind without a stop. If a blocked
// copy turns out to have been stopped for nothing, it begins again and leaves that one where it is.
fn Cluster.place_and_start(
  edit self,
  before: Cluster,
  take relocations: Relocations,
  edit ids: Ids,
) {
  claim frees_nothing(old @hosts, @hosts)

  var updating = @updating_apps()
  may_undo = relocations.are_possible or not updating.is_empty()
  start = if may_undo { some(copy @hosts) } else { none }
  loop {
    @place_without_spoiled_updates(before, start, edit updating, relocations, edit ids)
    @start_reserved()
    if not relocations.drop_spoiled(self) { return }
    @hosts = start else panic("a relocation was possible")
  }
}

// If later steps spoil an application's update, it begins again without that one in `updating`.
// `start` is a copy of the hosts as they are now, which it shares with its caller to save time.
fn Cluster.place_without_spoiled_updates(
  edit self,
  before: Cluster,
  start: Map<Text, Host>?,
  edit updating: Set<Text>,
  relocations: Relocations,
  edit ids: Ids,
) {
  proved require if start is some(hosts) { frees_nothing(@hosts, hosts) }
  claim frees_nothing(old @hosts, @hosts)

  loop {
    updates = @place(before, copy updating, relocations, edit ids)
    spoiled = updates.filter(update => @is_spoiled(update)).map(update => copy update.app)
    if spoiled.is_empty() { return }
    updating.retain(app => not spoiled.has(app))
    @hosts = start else panic("an application was updating")
  }
}

// Places all the copies that it can, and replaces one of each application in `updating` if it can.
// It goes through the applications by priority, again and again, until nothing changes.
fn Cluster.place(
  edit self,
  before: Cluster,
  take updating: Set<Text>,
  relocations: Relocations,
  edit ids: Ids,
) -> List<Update> {
  claim frees_nothing(old @hosts, @hosts)

  var pass = Pass(self, before), updates = List<Update>()
  demands = @demands()
  order = demands.values().sorted_by(turn)
  loop {
    invariant frees_nothing(old @hosts, @hosts)

    changes_before = pass.changed_hosts.size
    blocked = relocations.candidates(self)
    for equals in order.chunks_by(demand => demand.template.priority) {
      // Needless stops are called off first, or a victim's room could go to one of its equals.
      for demand in equals {
        @resume_needless_stops(demand.template.app, edit pass, edit ids)
      }

      for demand in equals {
        app = demand.template.app
        stuck = (pass.stuck.get(app) else []).reversed()
        @relocate(demand, stuck, demands, edit pass, edit ids)
        @place_with_followers(demand, demands, edit pass, edit ids)

        // A blocked copy at least has a place, so it comes after those that have none.
        @relocate(demand, blocked.get(app) else [], demands, edit pass, edit ids)
        if updating.has(app) and @replace_outdated(demand, edit pass, edit ids) is some(update) {
          _ = updating.swap_remove(app)
          updates.push(update)
        }
      }

      for demand in equals {
        if pass.vacancies.free(demand.template.app) == 0 { continue }
        @place_with_followers(
          Demand { ..demand, is_replacement: true },
          demands,
          edit pass,
          edit ids,
        )
      }
    }

    if pass.changed_hosts.size == changes_before { return updates }
    pass.vacancies = @vacancies()
  }
}

fn Cluster.demands(self) -> Map<Text, Demand> {
  var demands = Map<Text, Demand>()
  for name, app in @apps {
    if app.copies > 0 {
      demands[name] = Demand {
        template: Frozen.of(app.template(name)),
        followers: [],
        is_spread: app.spread,
      }
    }
  }

  for name in demands.keys() {
    follower = copy demands[name].template
    for companion in follower.companions {
      if edit demands.get(companion) is some(demand) { demand.followers.push(follower) }
    }
  }

  demands
}

// Among equals, the hardest to place go first, so that the easy ones don't take their room.
fn turn(demand: Demand) -> (Int, Int, Int, Int, Str) {
  Template { priority, memory, cpu, companions, .. } = demand.template
  among_equals = turn_among_equals(not demand.followers.is_empty(), not companions.is_empty())
  (-priority, among_equals, -memory, -cpu, demand.template.app[..])
}

table turn_among_equals(is_companion: Bool, is_follower: Bool) -> Int {
  true  | false => 0
  true  | true  => 1
  false | true  => 2
  false | false => 3
}

fn Cluster.update_rules(edit self) {
  claim frees_nothing(old @hosts, @hosts)

  for _, edit host in @hosts {
    if host.contact is not :lost { host.update_rules(@apps) }
  }
}

fn Cluster.stop_rule_breakers(edit self) {
  claim frees_nothing(old @hosts, @hosts)

  for _, edit host in @hosts { neighbors.stop_rule_breakers(edit host) }
}

fn Cluster.start_reserved(edit self) {
  claim frees_nothing(old @hosts, @hosts)

  for _, edit host in @hosts { host.start_reserved() }
}

// Applications that are to have no copies go first, so that nothing is kept for their sake. Then
// come companions, so that a follower's surplus is the copies that are left without them. If a
// drain has ended, those that have to stay for a follower come before the rest, which can suit
// them.
fn Cluster.stop_surplus(edit self, ended: EndedMoves) {
  claim frees_nothing(old @hosts, @hosts)

  too_many = @placed_copies().filter_map((name, count) => {
    if count > (@apps.get(name)?.copies else 0) { name } else { none }
  })

  anchored = ended.companions_of_unmoved(self)
  order = too_many.sorted_by(name => {
    ((@apps.get(name)?.copies else 0) > 0, not anchored.has(name), all_companions(@apps, name).size)
  })

  for app in order {
    invariant frees_nothing(old @hosts, @hosts)

    loop {
      places = surplus.next_to_stop(self, app, ended)
      if places.is_empty() { break }
      @stop_not_needed(places)
    }
  }
}

// Their followers go with them.
fn Cluster.stop_not_needed(edit self, places: [Place]) {
  claim frees_nothing(old @hosts, @hosts)

  for place in places { @hosts[place.host].stop(place.id, :not_needed) }

  for name in Set.of(places.map(it => copy it.host)) {
    invariant frees_nothing(old @hosts, @hosts)

    neighbors.stop_rule_breakers(edit @hosts[name])
  }
}
