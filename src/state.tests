// Gives the rules fair changes and bad ones, including those that no route makes today.
import ./fleet { Fleet, app }
import ./host { Offer, Report }

const heard_at = Moment.epoch()

// Each host was last heard at `heard_at`.
fn state_of(fleet: Fleet) -> State {
  var state = State {}
  for name, declared in fleet.cluster.apps { state.apps.put(name, declared) }
  for name, host in fleet.cluster.hosts {
    state.hosts.put(name, host)
    state.pulses.put(name, Pulse { heard_at, rounds_since: 0 })
  }

  state
}

// Returns the name of the rule that the change breaks, or "" if it can be saved.
fn broken_by(
  before: State,
  caller: Str,
  role: Int,
  change: fn(edit State),
  silence: Duration = 5s,
) -> Text {
  var after = copy before, tx = saved_state.fake_tx(caller, heard_at + silence, role)
  change(edit after)
  saved_state.run_rules(before, after, edit tx)
  if tx.broken_rule is some(broken) { "{broken.text()}" } else { "" }
}

// h1 has been told to stop both of its processes.
fn with_two_stops() -> State {
  var fleet = Fleet([10])
  fleet.declare("web", app(2, 5))
  fleet.declare("web", app(0, 5))
  state_of(fleet)
}

fn State.drop_first(edit self) {
  var ids = Ids("q")
  report = Report { running: [], stopped: ["p-00001"] }
  expect @hosts.update("h1", host => host.take_report(report, edit ids))
}

const freeing = "only its host's report of the stop frees a process's resources"

test "a check-in frees only the processes that its report lists as stopped" {
  listed: ProcessIds = each(["p-00001"], ["p-00002"], [])
  broken = broken_by(with_two_stops(), "h1", access.host_role, state => {
    state.confirmed.put("h1", listed)
    state.drop_first()
  })

  expect broken == if listed == ["p-00001"] { "" } else { freeing }
}

// The last is a developer with the host's name.
const others = [("h2", 0), ("ops", 2), ("", 0), ("h1", 1)]

test "only a process's own host frees its resources" {
  (caller, role) = each(others)
  var before = with_two_stops()
  before.confirmed.put("h1", ["p-00001"])
  expect broken_by(before, caller, role, state => state.drop_first()) == freeing
}

test "a host's processes can't be dropped or shrunk by saving a new host over it" {
  var smaller = Fleet([10])
  smaller.declare("web", app(2, 4))
  smaller.declare("web", app(0, 4))
  host = each(Host(Offer { memory: 10, cpu: 100 }), copy smaller.cluster.hosts["h1"])
  (caller, role) = each(("ops", 2), ("h1", 0))
  expect broken_by(with_two_stops(), caller, role, state => state.hosts.put("h1", host)) == freeing
}

test "nobody else can report for a host, or make it look silent" {
  (caller, role) = each(others)
  broken = broken_by(with_two_stops(), caller, role, state => match each(0..3) {
    0 => state.confirmed.put("h1", ["p-00001"])
    1 => state.pulses.put("h1", Pulse { heard_at: heard_at - 1h, rounds_since: 0 })
    else => state.pulses.remove("h1")
  })

  expect broken == "only a host itself checks in"
}

fn State.remove_h1(edit self) {
  @hosts.remove("h1")
  @pulses.remove("h1")
}

test "only an operator removes a host" {
  (caller, role) = each(("h1", 0), ("dev", 1), ("", 0))
  expect broken_by(with_two_stops(), caller, role, state => state.remove_h1(), silence: 1h)
    == "only an operator removes a host"
}

test "a host is removed only if it's empty or silent" {
  expect broken_by(state_of(Fleet([10])), "ops", 2, state => state.remove_h1()) == ""
  expect broken_by(with_two_stops(), "ops", 2, state => state.remove_h1(), silence: 30_001ms) == ""
  expect broken_by(with_two_stops(), "ops", 2, state => state.remove_h1(), each(-1h, 0s, 30s))
    == "a host with processes is removed only after 30 silent seconds"
}
