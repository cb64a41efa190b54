import ./app as declarations { Amount, App, Copies, Priority }
import ./explain
import ./fleet { Fleet, app, beside }
import ./host { Offer, Report }

fn spread(copies: Copies, memory: Amount = 2, priority: Priority = 0) -> App {
  App { ..app(copies, memory, priority), spread: true }
}

// Each has room for all of a test's small copies, and they differ in size. So packing would put
// every copy on h1, and a tie between spread copies goes to h1, then h2, and then h3.
fn three_roomy_hosts() -> Fleet {
  var fleet = Fleet([])
  for (name, memory) in [("h1", 20), ("h2", 30), ("h3", 40)] {
    fleet.add_host(name, memory, cpu: 1_000)
  }

  fleet
}

test "each copy goes to the host with the fewest, and then to the tightest" {
  var fleet = three_roomy_hosts()
  (declared, expected) =
    each((spread(4), "web web | web | web"), (app(4, 2), "web web web web |  | "))
  fleet.declare("web", declared)
  expect fleet.layout() == expected
}

test "copies that were packed stay, and count when there are more" {
  var fleet = three_roomy_hosts()
  fleet.declare("web", app(2, 2))
  fleet.all_obey()
  fleet.declare("web", spread(2))
  expect fleet.layout() == "web web |  | "
  fleet.declare("web", spread(6))
  expect fleet.layout() == "web web | web web | web web"
  fleet.declare("web", spread(7))
  expect fleet.layout() == "web web web | web web | web web"
}

test "an update spreads the copies one at a time, and the one that's replaced doesn't count" {
  var fleet = three_roomy_hosts()
  fleet.declare("web", app(3, 2))
  fleet.all_obey()
  fleet.declare("web", App { ..spread(3), command: "v2" })
  expect fleet.layout() == "-web web web | web | "
  fleet.obey("h2")
  expect fleet.layout() == "-web -web web | web | web"
  fleet.obey("h3")
  expect fleet.layout() == "-web -web -web web | web | web"
}

test "a drain's replacements are spread, and nothing moves back" {
  var fleet = three_roomy_hosts()
  fleet.declare("web", spread(6))
  fleet.all_obey()
  fleet.drain("h1")
  expect fleet.layout() == "web web | web web web | web web web"
  for _ in 0..2 { fleet.all_obey() }
  expect fleet.cluster.hosts["h1"].drain() == :drained
  fleet.end_drain("h1")
  expect fleet.layout() == " | web web web | web web web"
  fleet.declare("web", spread(8))
  expect fleet.layout() == "web web | web web web | web web web"
}

test "a lost host's copy goes to the host that has none" {
  var fleet = three_roomy_hosts()
  fleet.declare("web", spread(2))
  fleet.all_obey()
  fleet.lose("h1")
  expect fleet.layout() == "web | web | web"
}

test "a follower is spread over its companion's hosts" {
  var fleet = three_roomy_hosts()
  fleet.declare("proxy", App { ..app(3, 2), avoid: ["proxy"] })
  fleet.all_obey()
  fleet.declare("api", beside("proxy", spread(6)))
  expect fleet.layout() == "proxy api api | proxy api api | proxy api api"
}

test "a follower brings its companion's spare copies to hosts of its own, and then joins them" {
  var fleet = three_roomy_hosts()
  fleet.declare("api", beside("proxy", spread(4, priority: 1)))
  fleet.declare("proxy", app(2, 2))
  expect fleet.layout() == " | proxy api api | proxy api api"
}

test "a spread companion goes with its follower, and is updated where it's needed" {
  var fleet = Fleet([4, 20])
  fleet.declare("api", beside("proxy", app(1, 10, priority: 1)))
  fleet.declare("proxy", spread(1))
  expect fleet.layout() == " | proxy api"
  fleet.all_obey()
  fleet.declare("proxy", App { ..spread(1), command: "v2" })
  expect fleet.layout() == " | -proxy api proxy"
}

test "an outdated copy counts, and one that's stopping doesn't" {
  var fleet = three_roomy_hosts()
  fleet.declare("web", spread(2))
  fleet.declare("web", spread(1))
  fleet.cluster.hosts["h2"].mark_stops_sent()
  fleet.declare("web", App { ..spread(2), command: "v2" })
  expect fleet.layout() == "web | -web web | "
}

test "a host that can't take a copy is passed over, though it has none" {
  var fleet = Fleet([10, 20])
  fleet.declare("other", each(app(1, 10), App { ..app(1, 1), avoid: ["web"] }))
  fleet.declare("web", spread(2, priority: each(0, 9)))
  expect fleet.layout() == "other | web web"
}

test "a copy that has to displace takes the host with the fewest, only if the victims are alike" {
  var fleet = Fleet([4, 4])
  fleet.declare("web", spread(1, priority: 9))
  fleet.declare("batch", app(1, 2, priority: 1))
  (other, expected) = each(
    (app(1, 4, priority: 1), "web batch | -other +web"),
    (app(1, 4, priority: 2), "web -batch +web | other"),
    (app(4, 1, priority: 1), "web -batch +web | other other other other"),
  )

  fleet.declare("other", other)
  fleet.declare("web", spread(2, priority: 9))
  expect fleet.layout() == expected
}

test "a copy doesn't take the room of a victim that can be spared, if another host has some" {
  var fleet = Fleet([10, 4])
  fleet.declare("batch", app(1, 10))
  fleet.declare("db", app(1, 10, priority: 9))
  fleet.cluster.apps["web"] = spread(2, priority: 5)
  fleet.declare("db", app(0, 10, priority: 9))
  expect fleet.layout() == "batch | web web"
}

// h1 is full, with a replacement that's waiting for its old copy's room. h2 has the other copy.
fn with_update_in_place() -> Fleet {
  var fleet = Fleet([2, 20])
  fleet.declare("web", spread(2))
  fleet.all_obey()
  fleet.declare("web", App { ..spread(2), command: "v2" })
  fleet
}

test "a copy waits for a stop, rather than go to a host that has more of its copies" {
  var fleet = with_update_in_place()
  fleet.plan()
  expect fleet.layout() == "-web +web | web"
  expect explain.waiting(fleet.cluster, "web") is some(found)
    and found.hosts.map(it => copy it.reasons) is [[:awaiting_stops(_)], [:reserved_elsewhere]]
  for _ in 0..3 { fleet.all_obey() }
  expect fleet.layout() == "web | web"
}

test "a reserved copy moves to a host that has no more of its copies, and can start it" {
  var fleet = with_update_in_place()
  fleet.add_host("h3", 40)
  expect fleet.layout() == "-web | web | web"
}

test "a reserved copy doesn't stay for its spread on a host that's blocked, lost or draining" {
  var fleet = with_update_in_place()
  fleet.cluster.hosts["h1"].mark_stops_sent()
  match each(0..3) {
    0 => fleet.run_only("h1", [], stray: "stray")
    1 => fleet.lose("h1")
    else => fleet.drain("h1")
  }

  expect fleet.layout() == "-web | web web"
}

test "reserved copies move to spare their victim, until its host has been told to stop it" {
  var fleet = Fleet([4, 4])
  fleet.declare("batch", app(1, 4))
  fleet.declare("web", spread(4, priority: 9))
  expect fleet.layout() == "-batch +web +web | web web"
  is_told = each(false, true)
  if is_told { fleet.cluster.hosts["h1"].mark_stops_sent() }
  expect fleet.cluster.hosts["h2"].change_offer(Offer { memory: 8, cpu: 100 })
  fleet.plan()
  expect fleet.layout()
    == if is_told { "-batch +web +web | web web batch" } else { "batch | web web web web" }
}

test "blocked copies are spread as they move" {
  var fleet = three_roomy_hosts()
  fleet.declare("web", app(3, 2))
  fleet.declare("web", spread(3))
  fleet.run_only("h1", [], stray: "stray")
  expect fleet.layout() == "-web -web -web | web web | web"
}

test "a follower takes a spread companion's new copy from a host that has another" {
  var fleet = Fleet([3, 4, 10])
  fleet.declare("batch", app(1, 10))
  fleet.declare("api", beside("proxy", app(1, 8, priority: 1)))
  fleet.declare("proxy", spread(3, priority: 2))
  expect fleet.layout() == "proxy | proxy | -batch +proxy +api"
}

// h1 runs three copies of web, and their follower log.
fn with_follower() -> Fleet {
  var fleet = three_roomy_hosts()
  for name in ["h2", "h3"] { fleet.lose(name) }
  fleet.declare("web", app(3, 2))
  fleet.declare("log", beside("web", app(1, 2)))
  for name in ["h1", "h2", "h3"] { fleet.obey(name) }
  fleet
}

test "a companion's update leaves its follower's host only if it's spread" {
  var fleet = with_follower()
  is_spread = each(false, true)
  fleet.declare("web", App { ..app(3, 2), command: "v2", spread: is_spread })
  for _ in 0..6 { fleet.all_obey() }
  expect fleet.layout() == if is_spread { "log web | web | web" } else { "log web web web |  | " }
}

test "the last copy that's running beside a follower isn't updated elsewhere, though it's newest" {
  var fleet = with_follower()
  ids = fleet.cluster.hosts["h1"].processes.map(it => copy it.id)
  fleet.report("h1", Report { running: ids[2..] })
  fleet.declare("web", App { ..spread(3, memory: 19), command: "v2" })
  for _ in 0..3 {
    for name in ["h2", "h3"] { fleet.obey(name) }
  }

  expect fleet.layout() == "-web -web web log | web | web"
  expect explain.update_waiting(fleet.cluster, "web")?.hosts[2].reasons == [:updated_on_own_host]
}

test "a copy that leaves its follower's host prefers one with room for a follower that's waiting" {
  var fleet = with_follower()
  fleet.declare("big", beside("web", app(1, 35)))
  fleet.declare("web", App { ..spread(3), command: "v2" })
  expect fleet.layout() == "-web web web log |  | web big"
}
