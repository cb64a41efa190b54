// Gives the rules fair changes and bad ones, including those that no route makes today.
import ./app as declarations { Command }
import ./fleet { Fleet, app, beside }
import ./host { Offer, Report, StopReason }
import ./ids { ProcessId }

const heard_at = Moment.epoch()

// Each host was last heard at `heard_at`.
fn state_of(fleet: Fleet) -> State {
  var state = State {}
  for name, declared in fleet.cluster.apps { state.apps.put(name, declared) }
  for name, host in fleet.cluster.hosts {
    state.hosts.put(name, host)
    state.pulses.put(name, Pulse { heard_at, rounds_since: 0 })
  }

  state
}

// Returns the name of the rule that the change breaks, or "" if it can be saved.
fn broken_by(
  before: State,
  caller: Str,
  role: Int,
  change: fn(edit State),
  silence: Duration = 5s,
) -> Text {
  var after = copy before, tx = saved_state.fake_tx(caller, heard_at + silence, role)
  change(edit after)
  saved_state.run_rules(before, after, edit tx)
  if tx.broken_rule is some(broken) { "{broken.text()}" } else { "" }
}

// h1 has been told to stop both of its processes.
fn with_two_stops() -> State {
  var fleet = Fleet([10])
  fleet.declare("web", app(2, 5))
  fleet.declare("web", app(0, 5))
  state_of(fleet)
}

fn State.drop_first(edit self) {
  var ids = Ids("q")
  report = Report { running: [], stopped: ["p-00001"] }
  expect @hosts.update("h1", host => host.take_report(report, edit ids))
}

const freeing = "only its host's report of the stop frees a process's resources"

test "a check-in frees only the processes that its report lists as stopped" {
  listed: ProcessIds = each(["p-00001"], ["p-00002"], [])
  broken = broken_by(with_two_stops(), "h1", access.host_role, state => {
    state.confirmed.put("h1", listed)
    state.drop_first()
  })

  expect broken == if listed == ["p-00001"] { "" } else { freeing }
}

// The last is a developer with the host's name.
const others = [("h2", 0), ("ops", 2), ("", 0), ("h1", 1)]

test "only a process's own host frees its resources" {
  (caller, role) = each(others)
  var before = with_two_stops()
  before.confirmed.put("h1", ["p-00001"])
  expect broken_by(before, caller, role, state => state.drop_first()) == freeing
}

test "a host's processes can't be dropped or shrunk by saving a new host over it" {
  var smaller = Fleet([10])
  smaller.declare("web", app(2, 4))
  smaller.declare("web", app(0, 4))
  host = each(Host(Offer { memory: 10, cpu: 100 }), copy smaller.cluster.hosts["h1"])
  (caller, role) = each(("ops", 2), ("h1", 0))
  expect broken_by(with_two_stops(), caller, role, state => state.hosts.put("h1", host)) == freeing
}

test "nobody else can report for a host, or make it look silent" {
  (caller, role) = each(others)
  broken = broken_by(with_two_stops(), caller, role, state => match each(0..3) {
    0 => state.confirmed.put("h1", ["p-00001"])
    1 => state.pulses.put("h1", Pulse { heard_at: heard_at - 1h, rounds_since: 0 })
    else => state.pulses.remove("h1")
  })

  expect broken == "only a host itself checks in"
}

fn State.remove_h1(edit self) {
  @hosts.remove("h1")
  @pulses.remove("h1")
}

test "only an operator removes a host" {
  (caller, role) = each(("h1", 0), ("dev", 1), ("", 0))
  expect broken_by(with_two_stops(), caller, role, state => state.remove_h1(), silence: 1h)
    == "only an operator removes a host"
}

test "a host is removed only if it's empty or silent" {
  expect broken_by(state_of(Fleet([10])), "ops", 2, state => state.remove_h1()) == ""
  expect broken_by(with_two_stops(), "ops", 2, state => state.remove_h1(), silence: 30_001ms) == ""
  expect broken_by(with_two_stops(), "ops", 2, state => state.remove_h1(), each(-1h, 0s, 30s))
    == "a host with processes is removed only after 30 silent seconds"
}

// Both hosts are full. h1 runs batch, as p-00001, and h2 runs web.
fn full_fleet() -> Fleet {
  var fleet = Fleet([10, 10])
  fleet.declare("batch", app(1, 10, priority: 5))
  fleet.declare("web", app(1, 10, priority: 5))
  fleet.all_obey()
  fleet
}

fn State.change_host(edit self, name: Str, change: fn(edit Host)) {
  expect @hosts.update(name, host => change(edit host))
}

const carrying = "processes carry their declared rules"

test "a new declaration has to reach the processes" {
  declared = app(1, 10, priority: 5)
  changed = each(
    App { ..declared, priority: 6 },
    App { ..declared, avoid: ["db"] },
    App { ..declared, share_host_with: ["db"] },
  )

  before = state_of(full_fleet())
  expect broken_by(before, "dev", 1, state => state.apps.put("web", changed)) == carrying
  expect broken_by(before, "dev", 1, state => state.apps.remove("web")) == carrying
}

test "a lost host's processes catch up with the declarations when it's back" {
  var fleet = full_fleet()
  fleet.lose("h1")
  fleet.declare("batch", app(1, 10, priority: 6))
  var ids = Ids("q")
  broken = broken_by(state_of(fleet), "h1", access.host_role, state => {
    state.change_host("h1", host => host.take_report(Report { running: [] }, edit ids))
  })

  expect broken == carrying
}

// Declares db, and has this copy of it displace batch.
fn State.displace_batch(edit self, declared: App, placed: App) {
  @apps.put("db", declared)
  @change_host("h1", host => host.reserve("q-1", Frozen.of(placed.template("db")), ["p-00001"]))
}

const displacing = "a more important copy gets its victims' room"

test "a displacement goes by the declarations, whatever the new copy carries" {
  placed = app(1, 10, priority: 6)
  (declared, expected) = each(
    (copy placed, ""),
    (app(1, 10, priority: 5), carrying),
    (app(1, 11, priority: 6), displacing),
  )

  before = state_of(full_fleet())
  expect broken_by(before, "dev", 1, state => state.displace_batch(declared, placed)) == expected
}

test "a displacement isn't saved if the priorities change before the end" {
  broken = broken_by(state_of(full_fleet()), "dev", 1, state => {
    state.displace_batch(app(1, 10, priority: 5), app(1, 10, priority: 6))
    apps = state.apps.all().to_map()
    state.change_host("h1", host => host.update_rules(apps))
  })

  expect broken == displacing
}

test "a displacement isn't saved if its reservation is withdrawn, or moves to another host" {
  db = app(1, 10, priority: 6)
  broken = broken_by(state_of(full_fleet()), "dev", 1, state => {
    state.displace_batch(db, db)
    state.change_host("h1", host => host.stop("q-1", :not_needed))
    if each(false, true) {
      state.change_host("h2", host => host.reserve("q-2", Frozen.of(db.template("db")), [
        "p-00002",
      ]))
    }
  })

  expect broken == displacing
}

test "a displacement isn't saved for a copy that couldn't start there" {
  var fleet = Fleet([10])
  fleet.declare("batch", app(1, 9))
  fleet.declare("noisy", app(1, 1))
  db = each(
    App { ..app(1, 9, priority: 6), avoid: ["noisy"] },
    beside("batch", app(1, 9, priority: 6)),
  )

  expect broken_by(state_of(fleet), "dev", 1, state => state.displace_batch(db, db)) == displacing
}

test "a displacement isn't saved for a group that isn't whole" {
  (brought, expected): (List<Text>, Str) = each((["log", "proxy"], ""), (["proxy"], displacing))
  broken = broken_by(state_of(full_fleet()), "dev", 1, state => {
    state.apps.put("log", app(1, 1))
    state.apps.put("proxy", beside("log", app(1, 1)))
    db = beside("proxy", app(1, 8, priority: 6))
    state.displace_batch(db, db)
    for name in brought {
      template = Frozen.of((state.apps.get(name) else panic("it's declared")).template(name))
      state.change_host("h1", host => host.reserve(ProcessId("q-{name}"), template))
    }
  })

  expect broken == expected
}

test "a restarted process isn't a new copy that something could be displaced for" {
  var fleet = Fleet([10]), ids = Ids("q")
  fleet.declare("batch", app(1, 5))
  db = app(1, 5, priority: 6)
  fleet.declare("db", db)
  broken = broken_by(state_of(fleet), "h1", access.host_role, state => {
    state.confirmed.put("h1", ["p-00002"])
    state.change_host("h1", host => {
      host.take_report(Report { running: [], stopped: ["p-00002"] }, edit ids)
      host.reserve("r-1", Frozen.of(db.template("db")), ["p-00001"])
      host.stop("r-1", :not_needed)
    })
  })

  expect broken == displacing
}

const surplus = "only a surplus copy is stopped as not needed"
const replacing = "only a replaced copy is stopped as outdated"
const unblocking = "only a replaced copy is stopped as blocked"

test "an equal's room can't be taken by calling it not needed or outdated" {
  (reason, expected): (StopReason, Str) = each((:not_needed, surplus), (:outdated, replacing))
  db = app(1, 10, priority: 5)
  broken = broken_by(state_of(full_fleet()), "dev", 1, state => {
    state.apps.put("db", db)
    state.change_host("h1", host => {
      host.stop("p-00001", reason)
      host.reserve("q-1", Frozen.of(db.template("db")))
    })
  })

  expect broken == expected
}

test "scaling down stops no more than the surplus" {
  var fleet = Fleet([10])
  fleet.declare("web", app(3, 1))
  count = each(1, 2)
  broken = broken_by(state_of(fleet), "dev", 1, state => {
    state.apps.put("web", app(2, 1))
    state.change_host("h1", host => for n in 1..=count { host.stop("p-0000{n}", :not_needed) })
  })

  expect broken == if count == 1 { "" } else { surplus }
}

test "a copy on a lost or removed host doesn't make another one surplus" {
  var fleet = Fleet([10, 10])
  fleet.declare("web", app(2, 10))
  broken = broken_by(state_of(fleet), "ops", 2, silence: 1h, change: state => {
    state.apps.put("web", app(1, 10))
    if each(false, true) { state.remove_h1() } else { state.change_host("h1", host => host.lose()) }
    state.change_host("h2", host => host.stop("p-00002", :not_needed))
  })

  expect broken == surplus
}

test "each copy that's stopped as outdated has to be so, and to have a replacement of its own" {
  (command, stops, replacements, expected): (Command, Int, Int, Str) = each(
    ("v2", 1, 1, ""),
    ("v2", 1, 0, replacing),
    ("v2", 2, 1, replacing),
    ("run", 1, 1, replacing),
  )

  var fleet = Fleet([10])
  fleet.declare("web", app(2, 1))
  web = App { ..app(2, 1), command }
  broken = broken_by(state_of(fleet), "dev", 1, state => {
    state.apps.put("web", web)
    state.change_host("h1", host => {
      for n in 1..=stops { host.stop("p-0000{n}", :outdated) }
      if replacements == 1 { host.reserve("q-1", Frozen.of(web.template("web"))) }
    })
  })

  expect broken == expected
}

test "each copy that's stopped as blocked needs a replacement of its own" {
  (stops, expected): (Int, Str) = each((1, ""), (2, unblocking))
  var fleet = Fleet([10])
  web = app(2, 5)
  fleet.declare("web", web)
  fleet.run_only("h1", [], stray: "stray")
  fleet.add_host("h2", 1)
  broken = broken_by(state_of(fleet), "ops", 2, state => {
    state.change_host("h1", host => for n in 1..=stops { host.stop("p-0000{n}", :host_blocked) })
    state.change_host("h2", host => {
      expect host.change_offer(Offer { memory: 5, cpu: 100 })
      host.reserve("q-1", Frozen.of(web.template("web")))
    })
  })

  expect broken == expected
}

const draining = "only a replaced copy is stopped as drained"

// h1 is draining, and runs both copies of web. h2 has been told to start their replacements.
fn with_two_moves() -> Fleet {
  var fleet = Fleet([10, 20])
  fleet.declare("web", app(2, 5))
  fleet.all_obey()
  fleet.drain("h1")
  fleet
}

test "each copy that's stopped as drained needs a running replacement of its own" {
  fleet = with_two_moves()
  (started, stopped) = (each(0..2), each(0..2))
  report = Report { running: [fleet.cluster.hosts["h2"].processes[started].id] }
  mishap = each("", "lost", "draining", "displaced")
  db = app(1, 15, priority: 1)
  var ids = Ids("q")
  broken = broken_by(state_of(fleet), "h2", access.host_role, state => {
    state.apps.put("db", db)
    state.change_host("h1", host => host.stop("p-0000{stopped + 1}", :drained))
    state.change_host("h2", host => {
      host.take_report(report, edit ids)
      if mishap == "lost" { host.lose() }
      if mishap == "draining" { host.set_draining(true) }
      if mishap == "displaced" {
        host.reserve("r-1", Frozen.of(db.template("db")), report.running)
      }
    })
  })

  expect broken == if started == stopped and mishap == "" { "" } else { draining }
}

test "neither a copy on the move nor its replacement is surplus by itself" {
  fleet = with_two_moves()
  name = each("h1", "h2")
  broken = broken_by(state_of(fleet), "ops", 2, state => {
    id = fleet.cluster.hosts[name].processes[0].id
    state.change_host(name, host => host.stop(id, :not_needed))
  })

  expect broken == surplus
}

test "one replacement can't stand for two drained copies" {
  fleet = with_two_moves()
  first = fleet.cluster.hosts["h2"].processes[0]
  var ids = Ids("q")
  broken = broken_by(state_of(fleet), "h2", access.host_role, state => {
    state.change_host("h2", host => host.take_report(Report { running: [first.id] }, edit ids))
    state.change_host(
      "h1",
      host => for id in ["p-00001", "p-00002"] {
        host.set_move(id, first.move)
        host.stop(id, :drained)
      },
    )
  })

  expect broken == draining
}

test "a copy that an earlier planner left waiting is tried again, though nothing has changed" {
  var state = state_of(full_fleet()), tx = saved_state.fake_tx("h1", heard_at, access.host_role)
  state.apps.put("proxy", app(1, 2))
  state.apps.put("api", beside("proxy", app(1, 8, priority: 9)))
  before = copy state
  state.replan(before, edit tx)
  expect state.cluster().placed_copies().get("api") == 1
  expect state.is_planned() and not before.is_planned()
}

test "a change of spread can't be saved with a change to a host" {
  var fleet = Fleet([10, 20])
  fleet.declare("web", app(1, 4))
  is_host_changed = each(false, true)
  broken = broken_by(state_of(fleet), "dev", 1, state => {
    state.apps.put("web", App { ..app(1, 4), spread: true })
    if is_host_changed { state.change_host("h2", host => host.set_draining(true)) }
  })

  expect broken == if is_host_changed { "changing only spread changes no host" } else { "" }
}
