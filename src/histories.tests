// Runs random histories of declarations, failures and check-ins, and tests the rules in NOTES.md
// after every event.
//
// If a random test has just failed, see whether it's a known failure. These five histories fail
// today, each at the check below it, and other seeds may fail in the same ways. It isn't known
// whether the planner or the model is at fault, so don't loosen a check to pass one.
//
//   run_history(24_251, has_drains: true)
//   run_history(45_202, has_drains: true, has_spread: true)
//     expect_no_worse_copy_kept, in model/surplus.tests. A copy is stopped as surplus, and one of
//     less worth is kept though no follower needs it.
//   run_history(35_683, has_drains: true, has_spread: true)
//     expect_no_place_stolen, in model/placing.tests. An application loses a place, and no more
//     important copy has come to it.
//   run_history(52_486, has_drains: true, has_spread: true)
//     expect_no_needless_stop, in model/stops.tests. A stop that could be called off isn't.
//   run_maintenance(3_912, has_spread: true)
//     expect_needed_companions_brought, in model/drains.tests. A companion that's needed on its
//     draining host gets a replacement with no follower beside it.
//
// Keep those seeds in this comment, since generated inputs lean toward the numbers in the code.
import random
import ./app as declarations { Amount, App, Command, Copies, Name, Names, Priority }
import ./fleet { Fleet }
import ./host { Host, Offer, Process, Report }
import ./ids { ProcessId }
import ./model
import ./model/placing
import ./model/terms
import ./model/updates

const app_names: List<Name> = ["a", "b", "c", "d", "e"]
const host_names: List<Text> = ["h1", "h2", "h3"]

// What's really happening on a host, which the service knows only from its reports.
data Machine {
  running: List<Process> = [],
  stopped: List<ProcessId> = [],
  sent: List<Report> = [],
  strays: List<ProcessId> = [],     // what it runs without ever having been told to
  forgotten: List<ProcessId> = [],  // what it was running when it was last removed
}

// An application names one in `avoids_one_in` of the others, and likewise for its companions.
type World {
  fleet: Fleet,
  machines: Map<Text, Machine>,
  rng: random.Rng,
  avoids_one_in: Int,
  follows_one_in: Int,
  has_drains: Bool = false,
  has_spread: Bool = false,
}

fn World.new(seed: u64) -> World {
  World {
    fleet: Fleet([6, 8, 10]),
    machines: Map.of(host_names, name => (copy name, Machine {})),
    rng: random.new(seed),
    avoids_one_in: if seed % 2 == 0 { 8 } else { 24 },
    follows_one_in: if seed % 3 == 0 { 2 } else { 5 },
  }
}

fn World.random_app(edit self, position: Int) -> App {
  var avoid = List<Name>(), companions = List<Name>()
  for at, other in app_names {
    if @rng.below(@avoids_one_in) == 0 { avoid.push(other) }

    // Only an earlier one can be a companion, so there's no circle.
    if at < position and @rng.below(@follows_one_in) == 0 { companions.push(other) }
  }

  App {
    command: "run",
    copies: Copies(@rng.below(5)),
    memory: Amount(1 + @rng.below(5)),
    cpu: Amount(10 + 10 * @rng.below(5)),
    priority: Priority(@rng.below(4)),
    avoid: Names(avoid),
    share_host_with: Names(companions),
    spread: @has_spread and @rng.below(3) > 0,
  }
}

// Takes just one part of the other declaration.
fn amended(app: App, other: App, part: Int) -> App {
  match part {
    0 => App { ..app, copies: other.copies }
    1 => App { ..app, priority: other.priority }
    2 => App { ..app, memory: other.memory }
    else => App { ..app, command: Command("{app.command}+") }
  }
}

fn World.random_event(edit self) {
  position = @rng.below(app_names.size)
  name = app_names[position]
  host = host_names[@rng.below(host_names.size)]
  if not @fleet.cluster.hosts.has(host) and @rng.below(2) == 0 { return @register(host) }
  if @has_drains and @fleet.cluster.hosts.has(host) and @rng.below(6) == 0 {
    return @begin_or_end_drain(host)
  }

  // The service makes no plan for this alone.
  if @has_spread and @rng.below(12) == 0 and edit @fleet.cluster.apps.get(name) is some(app) {
    app.spread = not app.spread
    return
  }

  match @rng.below(if @fleet.cluster.hosts.has(host) { 18 } else { 6 }) {
    0..=2 => @fleet.declare(name, @random_app(position))
    3 | 4 => if @fleet.cluster.apps.get(name) is some(app) {
      @fleet.declare(name, amended(copy app, @random_app(position), @rng.below(4)))
    }
    5 => {
      _ = @fleet.cluster.apps.swap_remove(name)
      @fleet.plan()
    }
    6 => @fleet.lose(host)
    7 => @register(host)

    // A process dies, and the host may or may not report it as stopped.
    8 => if @machines[host].running.pop() is some(process) and @rng.below(2) == 0 {
      @machines[host].stopped.push(process.id)
    }

    // An old report arrives again, and nobody reads the reply.
    9 => if @rng.choice(@machines[host].sent) is some(report) { @fleet.report(host, report) }
    10 => @check_in(host, gets_reply: false)
    11 => if @rng.below(2) == 0 { @remove(host) }
    12 => {
      @machines[host].strays.push(ProcessId("stray-{@machines[host].sent.size}"))
      @check_in(host, gets_reply: true)
    }
    else => @check_in(host, gets_reply: true)
  }
}

// A drain ends more readily than it begins, or most hosts would be draining.
fn World.begin_or_end_drain(edit self, name: Str) {
  if @fleet.cluster.hosts[name].is_draining {
    @fleet.end_drain(name)
  } else if @rng.below(2) == 0 {
    @fleet.drain(name)
  }
}

// Registers a host, or tries to change its offer.
fn World.register(edit self, name: Str) {
  offer = Offer { memory: Amount(4 + @rng.below(8)), cpu: 100 }
  _ = @fleet.cluster.hosts.get_or_insert(name, Host(offer)).change_offer(offer)
  @fleet.plan()
}

// An operator removes a host, which may be turned off or only cut off.
fn World.remove(edit self, name: Str) {
  edit machine = @machines[name]
  if @rng.below(2) == 0 { machine.running.clear() }
  machine.forgotten = machine.running.map(it => copy it.id)
  @fleet.cluster.hosts.retain((other, _) => other != name)
  @fleet.plan()
}

fn World.check_in(edit self, name: Str, gets_reply: Bool) {
  edit machine = @machines[name]
  running = machine.running.map(it => copy it.id) + machine.strays
  report = Report { running, stopped: machine.stopped }
  machine.sent.push(report)
  @fleet.report(name, report)
  if not gets_reply { return }

  // It starts processes first, and is slow to stop some, as the API allows.
  host = @fleet.cluster.hosts[name]
  for process in host.to_start() { machine.running.push(process) }
  for process in host.to_start() {
    placing.expect_right_neighbors(process, machine.running, @fleet.cluster)
  }

  // Nothing starts beside a forgotten process, so only those can ever be more than it offers.
  (forgotten, known) = (
    machine.running.filter(it => machine.forgotten.has(it.id)),
    machine.running.filter(it => not machine.forgotten.has(it.id)),
  )

  placing.expect_within(known, host.offer)
  expect forgotten.is_empty() or known.is_empty()
  expect forgotten.all(it => host.to_stop().has(it.id))
  machine.stopped = host.to_stop().filter(_ => @rng.below(3) > 0)
  machine.running.retain(process => not machine.stopped.has(process.id))
  machine.strays.retain(id => not machine.stopped.has(id))
}

fn World.expect_rules(self) {
  cluster = @fleet.cluster
  for name, host in cluster.hosts {
    assigned = host.processes.filter(it => it.stage is not :reserved)
    placing.expect_within(assigned, host.offer)
    machine = @machines[name]
    for real in machine.running {
      expect assigned.any(it => it.id == real.id) != machine.forgotten.has(real.id)
    }

    // Nothing is reserved unless it has a stop to wait for.
    if assigned.size < host.processes.size { expect not host.to_stop().is_empty() }
  }

  model.expect_rules_of_cluster(cluster)
}

// Declares a few copies of every application, and has the hosts run those that fit.
fn World.fill(edit self, copies: Copies, priority: Priority? = none) {
  for position, name in app_names {
    app = @random_app(position)
    @fleet.declare(name, App { ..app, copies, priority: priority else app.priority })
  }

  for name in host_names + host_names { @check_in(name, gets_reply: true) }
}

fn run_history(seed: u64, has_drains: Bool = false, has_spread: Bool = false) {
  var world = World { ..World(seed), has_drains, has_spread }

  // Otherwise a drain would seldom find much running.
  if has_drains and seed % 5 < 3 { world.fill(Copies(1 + world.rng.below(2))) }
  for _ in 0..80 {
    world.random_event()
    world.expect_rules()
  }

  // Left in peace, everything comes to rest with its placed copies running.
  for _ in 0..100 {
    before = copy world.fleet.cluster
    for name in before.hosts.keys() { world.check_in(name, gets_reply: true) }
    is_quiet =
      before.hosts.all((_, host) => host.to_start().is_empty() and host.to_stop().is_empty())
    if is_quiet and world.fleet.cluster == before { break }
  }

  at_rest = copy world.fleet.cluster
  world.fleet.plan()
  expect world.fleet.cluster == at_rest
  updates.expect_updates_done(at_rest)
  for name, host in at_rest.hosts {
    expect host.processes.all(it => it.stage is :active and it.is_running)
    expect world.machines[name].running.size == host.processes.size
  }
}

test "the rules hold through any history" (seed: u64) { run_history(seed) }

test "the rules hold through many fixed histories" {
  set_time_limit(120s)
  for seed in 0..500 { run_history(u64(seed)) }
}

test "the rules hold through any history with drains" (seed: u64) {
  run_history(seed, has_drains: true)
}

test "the rules hold through many fixed histories with drains" {
  set_time_limit(120s)
  for seed in 0..500 { run_history(u64(seed), has_drains: true) }
}

test "the rules hold through any history with spread" (seed: u64, has_drains: Bool) {
  run_history(seed, has_drains, has_spread: true)
}

test "the rules hold through many fixed histories with spread" {
  set_time_limit(120s)
  for seed in 0..500 {
    run_history(u64(seed), has_drains: seed % 7 < 4, has_spread: true)
  }
}

// How many of the application's processes the machines are really running.
fn World.really_running(self, app: Str) -> Int {
  @machines.values().sum(machine => machine.running.count(it => it.template.app == app))
}

// Nothing fails here, and nothing may displace, so nothing has cause to take a copy down.
fn run_maintenance(seed: u64, has_spread: Bool) {
  var world = World { ..World(seed), has_spread }
  world.fill(Copies(1 + world.rng.below(2)), priority: 0)
  at_first = app_names.map(app => world.really_running(app))
  for _ in 0..40 {
    host = host_names[world.rng.below(host_names.size)]
    match world.rng.below(8) {
      0..=2 => {
        // If a companion is running on both hosts when a drain ends, one has to go with its
        // followers.
        if terms.has_arrived_move(world.fleet.cluster, host) { continue }
        world.begin_or_end_drain(host)
      }
      3 => world.register(host)
      else => world.check_in(host, gets_reply: true)
    }

    world.expect_rules()
    for at, app in app_names { expect world.really_running(app) >= at_first[at] }
  }
}

test "draining hosts never takes a copy down" {
  set_time_limit(120s)
  has_spread = each(false, true)
  for seed in 0..500 { run_maintenance(u64(seed), has_spread) }
}

// As in maintenance, but applications get new commands meanwhile, and some of those crash at once.
// Each update may have one copy down.
fn run_updates_in_maintenance(seed: u64) {
  var world = World { ..World(seed), has_spread: seed % 5 == 0 }
  world.fill(Copies(2 + world.rng.below(2)), priority: 0)
  at_first = app_names.map(app => world.really_running(app))
  for step in 0..40 {
    host = host_names[world.rng.below(host_names.size)]
    match world.rng.below(10) {
      0..=2 => {
        // If a running follower needs a replacement, ending the drain has to stop a running copy.
        cluster = world.fleet.cluster
        if terms.has_arrived_move(cluster, host) or terms.has_followed_move(cluster, host) {
          continue
        }

        world.begin_or_end_drain(host)
      }
      3 => world.register(host)
      4 | 5 => {
        name = app_names[world.rng.below(app_names.size)]
        command = Command(if world.rng.below(2) == 0 { "run {step}" } else { "broken {step}" })
        world.fleet.declare(name, App { ..copy world.fleet.cluster.apps[name], command })
      }
      else => {
        world.check_in(host, gets_reply: true)
        world.machines[host].running.retain(it => not it.template.command.starts_with("broken"))
      }
    }

    world.expect_rules()
    for at, app in app_names { expect world.really_running(app) >= at_first[at] - 1 }
  }
}

test "no drain makes an update take down a second copy" (seed: u64) {
  run_updates_in_maintenance(seed)
}

test "no drain makes an update take down a second copy, in many fixed histories" {
  set_time_limit(120s)
  for seed in 0..300 { run_updates_in_maintenance(u64(seed)) }
}

// Small applications share hosts, and drains are ended at every stage, often when they're held.
fn run_abandoned_drains(seed: u64) {
  var world = World { ..World(seed), avoids_one_in: 50, follows_one_in: 2 }
  for position, name in app_names {
    (copies, memory) = (Copies(1 + world.rng.below(3) / 2), Amount(1 + world.rng.below(3)))
    world.fleet.declare(name, App { ..world.random_app(position), copies, memory, cpu: 1 })
  }

  for _ in 0..40 {
    host = host_names[world.rng.below(host_names.size)]
    match world.rng.below(10) {
      0..=2 => world.begin_or_end_drain(host)
      3 => world.register(host)
      4 => { _ = world.machines[host].running.pop() }
      else => for _ in 0..=world.rng.below(2) { world.check_in(host, gets_reply: true) }
    }

    world.expect_rules()
  }
}

test "the rules hold when any drains are ended halfway" (seed: u64) { run_abandoned_drains(seed) }

test "the rules hold when many drains are ended halfway" {
  set_time_limit(120s)
  for seed in 0..300 { run_abandoned_drains(u64(seed)) }
}

// A companion is running, and gets more copies and followers. Drains then begin and end faster than
// the hosts start those.
fn run_hasty_drains(seed: u64) {
  var world = World { ..World(seed), avoids_one_in: 50, follows_one_in: 2 }
  companion = App { ..world.random_app(0), copies: 1, memory: Amount(3 + world.rng.below(4)) }
  world.fleet.declare("a", companion)
  for name in host_names + host_names { world.check_in(name, gets_reply: true) }
  world.fleet.declare("a", App { ..companion, copies: Copies(1 + world.rng.below(2)) })
  for position in 1..4 {
    world.fleet.declare(app_names[position], App { ..world.random_app(position), cpu: 1 })
  }

  for _ in 0..30 {
    host = host_names[world.rng.below(host_names.size)]
    match world.rng.below(10) {
      0 => world.check_in(host, gets_reply: true)
      1 => world.register(host)
      else => world.begin_or_end_drain(host)
    }

    world.expect_rules()
  }
}

test "the rules hold when any drains come faster than check-ins" (seed: u64) {
  run_hasty_drains(seed)
}

test "the rules hold when many drains come faster than check-ins" {
  set_time_limit(120s)
  for seed in 0..300 { run_hasty_drains(u64(seed)) }
}

// A history seldom loses a companion and its follower together, so these each begin with that.
test "the rules hold when a host with companions is lost, and comes back" {
  set_time_limit(120s)
  for seed in 0..2_000 {
    var world = World(u64(seed * 6 + 3))
    world.fill(Copies(1 + seed % 2))
    lost = host_names[world.rng.below(host_names.size)]
    world.fleet.lose(lost)
    world.expect_rules()
    for name in (host_names + host_names).filter(it => it != lost) + [lost] {
      world.check_in(name, gets_reply: true)
      world.expect_rules()
    }
  }
}

test "the rules hold when a greater and a lesser follower are waiting for one companion" {
  set_time_limit(120s)
  for seed in 0..2_000 {
    var world = World(u64(seed * 2))
    for name in ["b", "c"] { world.fleet.declare(name, world.random_app(0)) }
    followers: List<(Text, Priority)> = [("d", 3), ("e", 0)]
    for (name, priority) in followers {
      world.fleet.declare(name, App { ..world.random_app(0), priority, share_host_with: ["a"] })
    }

    world.fleet.declare("a", App { ..world.random_app(0), copies: 1, memory: 1, priority: 1 })
    world.expect_rules()
  }
}

// ---- Rare histories ----

// A comment that's just a name is the exception in model/ without which that history fails. A
// change to the planner can send a seed down another path, so check that before you rely on it.

test "the rules hold through some rare histories with drains" {
  seed: u64 = each(
    10_994,  // This and the next three each found a bug when drains were new.
    57_795,
    85_181,
    95_850,
    31,      // fits_only_after_update
    1_260,   // has_just_drained, or else has_lost_last_place
    17_450,  // was_outrun
    21_516,  // was_needed_by_spared
    89_965,  // was_spared_as_replacement
    12_720,  // It was kept for an exception, but needs none today.
  )

  run_history(seed, has_drains: true)
}

test "no drain makes an update take down a second copy, in some rare histories" {
  run_updates_in_maintenance(
    each(
      26_601,  // A drain ends, and an update's replacement goes with a companion.
      39_084,  // has_spared_any
      24_480,  // It was kept for an exception, but needs none today.
    )
  )
}

test "the rules hold when some rare drains are ended halfway" {
  run_abandoned_drains(
    each(
      4_310,  // In this and the next two, a companion has two replacements.
      12_653,
      9_879,  // is_kept_for_unmoved
      4_627,  // has_lesser_displaced_companion
      5_931,  // has_lesser_brought_companion
    )
  )
}

test "the rules hold through some rare histories in which a stop blocks a copy" {
  run_history(2_270)                     // may_have_spared_its_blocker
  run_history(5_142, has_drains: true)   // would_be_blocked_again
  run_history(4_568, has_spread: true)   // may_have_relocated
  run_history(14_398, has_spread: true)  // may_have_relocated

  // A victim that would be blocked could take the place of a blocked copy's replacement.
  run_history(1_671, has_drains: true)
}

// Both need has_greater_copy, in model/updates.tests, to count the plan's own arrivals.
test "an update is held back for a copy that the same plan places" {
  run_history(each(62_204, 9_900_683_783_891_505_761))
}
