// Runs random histories of declarations, failures and check-ins, and tests the rules in NOTES.md
// after every event. The tests are written from those rules, and share no logic with the planner.
import random
import ./app as declarations { Amount, App, Copies, Name, Names, Priority }
import ./explain
import ./fit { Reason }
import ./fleet { Fleet }
import ./host { Host, Load, Offer, Process, Report }
import ./ids { ProcessId }
import ./planner { Cluster }

const app_names: List<Name> = ["a", "b", "c", "d", "e"]
const host_names: List<Text> = ["h1", "h2", "h3"]

// What's really happening on a host, which the service knows only from its reports.
data Machine {
  running: List<Process> = [],
  stopped: List<ProcessId> = [],
  sent: List<Report> = [],
  forgotten: List<ProcessId> = [],  // what it was running when it was last removed
}

// An application names one in `avoids_one_in` of the others, and likewise for its companions.
type World {
  fleet: Fleet,
  machines: Map<Text, Machine>,
  rng: random.Rng,
  avoids_one_in: Int,
  follows_one_in: Int,
}

fn World.new(seed: u64) -> World {
  World {
    fleet: Fleet([6, 8, 10]),
    machines: Map.of(host_names, name => (copy name, Machine {})),
    rng: random.new(seed),
    avoids_one_in: if seed % 2 == 0 { 8 } else { 24 },
    follows_one_in: if seed % 3 == 0 { 2 } else { 5 },
  }
}

fn World.random_app(edit self, position: Int) -> App {
  var avoid = List<Name>(), companions = List<Name>()
  for at, other in app_names {
    if @rng.below(@avoids_one_in) == 0 { avoid.push(other) }

    // Only an earlier one can be a companion, so there's no circle.
    if at < position and @rng.below(@follows_one_in) == 0 { companions.push(other) }
  }

  App {
    command: "run",
    copies: Copies(@rng.below(5)),
    memory: Amount(1 + @rng.below(5)),
    cpu: Amount(10 + 10 * @rng.below(5)),
    priority: Priority(@rng.below(4)),
    avoid: Names(avoid),
    share_host_with: Names(companions),
  }
}

fn World.random_event(edit self) {
  position = @rng.below(app_names.size)
  name = app_names[position]
  host = host_names[@rng.below(host_names.size)]
  if not @fleet.cluster.hosts.has(host) and @rng.below(2) == 0 { return @register(host) }
  match @rng.below(if @fleet.cluster.hosts.has(host) { 17 } else { 6 }) {
    0..=3 => @fleet.declare(name, @random_app(position))
    4 => if @fleet.cluster.apps.get(name) is some(app) {
      @fleet.declare(name, App { ..app, copies: Copies(@rng.below(5)) })
    }
    5 => {
      _ = @fleet.cluster.apps.swap_remove(name)
      @fleet.plan()
    }
    6 => @fleet.lose(host)
    7 => @register(host)

    // A process dies, and the host may or may not report it as stopped.
    8 => if @machines[host].running.pop() is some(process) and @rng.below(2) == 0 {
      @machines[host].stopped.push(process.id)
    }

    // An old report arrives again, and nobody reads the reply.
    9 => if @rng.choice(@machines[host].sent) is some(report) { @fleet.report(host, report) }
    10 => @check_in(host, gets_reply: false)
    11 => if @rng.below(2) == 0 { @remove(host) }
    else => @check_in(host, gets_reply: true)
  }
}

// Registers a host, or tries to change its offer.
fn World.register(edit self, name: Str) {
  offer = Offer { memory: Amount(4 + @rng.below(8)), cpu: 100 }
  _ = @fleet.cluster.hosts.get_or_insert(name, Host(offer)).change_offer(offer)
  @fleet.plan()
}

// An operator removes a host, which may be turned off or only cut off.
fn World.remove(edit self, name: Str) {
  edit machine = @machines[name]
  if @rng.below(2) == 0 { machine.running.clear() }
  machine.forgotten = machine.running.map(it => copy it.id)
  @fleet.cluster.hosts.retain((other, _) => other != name)
  @fleet.plan()
}

fn World.check_in(edit self, name: Str, gets_reply: Bool) {
  edit machine = @machines[name]
  report = Report { running: machine.running.map(it => copy it.id), stopped: machine.stopped }
  machine.sent.push(report)
  @fleet.report(name, report)
  if not gets_reply { return }

  // It starts processes first, and is slow to stop some, as the API allows.
  host = @fleet.cluster.hosts[name]
  for process in host.to_start() { machine.running.push(process) }
  for process in host.to_start() {
    expect_right_neighbors(process, machine.running, @fleet.cluster)
  }

  // Nothing starts beside a forgotten process, so only those can ever be more than it offers.
  (forgotten, known) = (
    machine.running.filter(it => machine.forgotten.has(it.id)),
    machine.running.filter(it => not machine.forgotten.has(it.id)),
  )

  expect_within(known, host.offer)
  expect forgotten.is_empty() or known.is_empty()
  expect forgotten.all(it => host.to_stop().has(it.id))
  machine.stopped = host.to_stop().filter(_ => @rng.below(3) > 0)
  machine.running.retain(process => not machine.stopped.has(process.id))
}

fn is_within(processes: [Process], offer: Offer, memory: Int = 0, cpu: Int = 0) -> Bool {
  processes.sum(it => it.template.memory) + memory <= offer.memory
    and processes.sum(it => it.template.cpu) + cpu <= offer.cpu
}

fn expect_within(processes: [Process], offer: Offer) { expect is_within(processes, offer) }

fn must_avoid(cluster: Cluster, one: Name, other: Name) -> Bool {
  cluster.apps.get(one) is some(first)
    and cluster.apps.get(other) is some(second)
    and (first.avoid.has(other) or second.avoid.has(one))
}

fn has_companions(cluster: Cluster, app: Name, present: [Name]) -> Bool {
  cluster.apps[app].share_host_with.all(companion => present.has(companion))
}

fn apps_of(processes: [Process]) -> List<Name> { processes.map(it => copy it.template.app) }

fn expect_right_neighbors(started: Process, running: [Process], cluster: Cluster) {
  others = apps_of(running.filter(it => it.id != started.id))
  expect not others.any(other => must_avoid(cluster, started.template.app, other))
  expect has_companions(cluster, started.template.app, others)
}

fn staying(host: Host) -> List<Process> {
  host.processes.filter(it => it.stage is not :stopping(_))
}

// Whether a copy of this size could be beside these processes.
fn could_join(
  cluster: Cluster,
  kept: [Process],
  offer: Offer,
  app: Name,
  memory: Int,
  cpu: Int,
) -> Bool {
  present = apps_of(kept) + [app]
  is_within(kept, offer, memory, cpu)
    and not kept.any(it => must_avoid(cluster, app, it.template.app))
    and present.all(each_app => has_companions(cluster, each_app, present))
}

// Lists what would stay on the host after displacing each set of lesser processes, including none.
fn ways_to_displace(cluster: Cluster, host: Host, name: Name) -> List<List<Process>> {
  var ways: List<List<Process>> = [[]]
  for process in staying(host) {
    is_lesser = cluster.apps[process.template.app].priority < cluster.apps[name].priority
    keeping = ways.map(kept => kept + [process])
    ways = if is_lesser { ways + keeping } else { keeping }
  }

  ways
}

fn could_be_placed(cluster: Cluster, host: Host, name: Name) -> Bool {
  if host.contact is not :up or not host.unknown.is_empty() { return false }
  app = cluster.apps[name]
  ways_to_displace(cluster, host, name)
    .any(kept => could_join(cluster, kept, host.offer, name, app.memory, app.cpu))
}

// Each reason that a host gives for rejecting an unplaced copy has to be true.
fn expect_true_reasons(cluster: Cluster, host: Host, name: Name, reasons: [Reason]) {
  unusable: Reason? = match host.contact {
    :awaited => :host_awaited
    :lost => :host_lost
    :up => if host.unknown.is_empty() { none } else { :unknown_processes }
  }

  if unusable is some(reason) {
    expect reasons == [reason]
    return
  }

  app = cluster.apps[name]
  present = apps_of(staying(host))
  ways = ways_to_displace(cluster, host, name).filter(kept => {
    together = apps_of(kept) + [name]
    together.all(each_app => has_companions(cluster, each_app, together))
  })

  left = ways.map(kept => Load {
    memory: host.offer.memory - kept.sum(it => it.template.memory),
    cpu: host.offer.cpu - kept.sum(it => it.template.cpu),
  })

  // If it could have enough of either but not of both, it's told of each, given the other.
  has_either = left.any(it => it.memory >= app.memory) and left.any(it => it.cpu >= app.cpu)
  for reason in reasons {
    match reason {
      :missing_companions(named) =>
        expect named.apps == app.share_host_with.filter(it => not present.has(it))
      :avoided(named) => for other in named.apps {
        expect must_avoid(cluster, name, other) and ways.all(kept => apps_of(kept).has(other))
      }
      :not_enough_memory(found) => {
        most = left.filter(it => not has_either or it.cpu >= app.cpu).map(it => it.memory).max()
        expect found.obtainable == most
          and found.needed == app.memory
          and found.obtainable < app.memory
      }
      :not_enough_cpu(found) => {
        most = left.filter(it => not has_either or it.memory >= app.memory).map(it => it.cpu).max()
        expect found.obtainable == most and found.needed == app.cpu and found.obtainable < app.cpu
      }
      :awaiting_stops(stops) => expect not stops.processes.is_empty()
      else => panic("this isn't why a small host that's in use rejects a copy")
    }
  }
}

fn expect_no_copy_waits_in_vain(cluster: Cluster) {
  reachable = cluster.hosts.values().filter(host => host.contact is not :lost)
  placed = apps_of(reachable.flat_map(host => staying(host)))
  expect placed.all(name => cluster.apps.has(name))
  for name in app_names {
    app = cluster.apps.get(name) else continue
    count = placed.count(it => it == name)
    expect count <= app.copies
    if count < app.copies {
      expect not reachable.any(host => could_be_placed(cluster, host, name))
    }

    assigned = reachable.sum(
      host => host.processes.count(it => it.template.app == name and it.stage is :active)
    )
    waiting = explain.waiting(cluster, name)
    expect (waiting?.copies else 0) == app.copies - assigned
    if waiting is some(found) {
      expect found.hosts.map(it => copy it.host) == cluster.hosts.keys()
      for verdict in found.hosts {
        expect not verdict.reasons.is_empty()
        if count < app.copies {
          expect_true_reasons(cluster, cluster.hosts[verdict.host], name, verdict.reasons)
        }
      }
    }
  }
}

fn expect_fair_stops(before: Host, after: Host, cluster: Cluster) {
  for process in after.processes {
    if not before.processes.any(it => it.id == process.id and it.stage is :active) { continue }
    :stopping(:displaced(by)) = process.stage else continue
    expect cluster.apps[by].priority > cluster.apps[process.template.app].priority

    // That copy got the room, or one that's at least as important did.
    arrivals = staying(after).filter(new => not staying(before).any(it => it.id == new.id))
    expect arrivals.any(it => cluster.apps[it.template.app].priority >= cluster.apps[by].priority)
  }
}

// Whichever application came to this host next, its victims would be enough, and none too many.
fn expect_fewest_victims(host: Host, cluster: Cluster) {
  for name, app in cluster.apps {
    template = app.template(name)
    :displacing(victims) = fit.assess(host, template) else continue
    kept = staying(host).filter(process => not victims.has(process))
    expect could_join(cluster, kept, host.offer, template.app, app.memory, app.cpu)
    for victim in victims {
      expect cluster.apps[victim.template.app].priority < app.priority
      expect not could_join(cluster, kept + [victim], host.offer, template.app, app.memory, app.cpu)
    }
  }
}

fn World.expect_rules(self, before: Cluster) {
  cluster = @fleet.cluster
  for name, host in cluster.hosts {
    assigned = host.processes.filter(it => it.stage is not :reserved)
    expect_within(assigned, host.offer)
    machine = @machines[name]
    for real in machine.running {
      expect assigned.any(it => it.id == real.id) != machine.forgotten.has(real.id)
    }

    if before.hosts.get(name) is some(was) { expect_fair_stops(was, host, cluster) }
    expect_fewest_victims(host, cluster)

    // Nothing is reserved unless it has a stop to wait for.
    if assigned.size < host.processes.size { expect not host.to_stop().is_empty() }
  }

  expect_no_copy_waits_in_vain(cluster)
}

fn run_history(seed: u64) {
  var world = World(seed)
  for _ in 0..80 {
    before = copy world.fleet.cluster
    world.random_event()
    world.expect_rules(before)
  }

  // Left in peace, everything comes to rest with its placed copies running.
  for _ in 0..100 {
    before = copy world.fleet.cluster
    for name in before.hosts.keys() { world.check_in(name, gets_reply: true) }
    is_quiet =
      before.hosts.all((_, host) => host.to_start().is_empty() and host.to_stop().is_empty())
    if is_quiet and world.fleet.cluster == before { break }
  }

  at_rest = copy world.fleet.cluster
  world.fleet.plan()
  expect world.fleet.cluster == at_rest
  for name, host in at_rest.hosts {
    expect host.processes.all(it => it.stage is :active and it.is_running)
    expect world.machines[name].running.size == host.processes.size
  }
}

test "the rules hold through any history" (seed: u64) { run_history(seed) }

test "the rules hold through many fixed histories" {
  set_time_limit(120s)
  for seed in 0..500 { run_history(u64(seed)) }
}
