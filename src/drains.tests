import ./app as declarations { App, Copies, Name }
import ./explain
import ./fleet { Fleet, app, beside }
import ./host { Offer, Report }

test "a draining host gets no new copy until the drain ends" {
  var fleet = Fleet([10])
  fleet.drain("h1")
  fleet.declare("web", app(1, 4))
  expect fleet.layout() == ""
  fleet.end_drain("h1")
  expect fleet.layout() == "web"
}

test "a draining host's reservation is placed again, and its victim is spared" {
  var fleet = Fleet([10, 10])
  fleet.declare("batch", app(1, 10))
  fleet.declare("web", app(1, 10, priority: 1))
  fleet.declare("db", app(1, 10, priority: 9))
  expect fleet.layout() == "-batch +db | web"
  fleet.drain("h1")
  expect fleet.layout() == "batch | -web +db"
}

test "a companion keeps its reservation on a draining host while an assigned copy needs it" {
  var fleet = Fleet([10])
  fleet.declare("proxy", app(1, 2))
  fleet.declare("api", beside("proxy", app(1, 8)))
  fleet.all_obey()
  fleet.declare("proxy", App { ..app(1, 2), command: "v2" })
  fleet.drain("h1")
  expect fleet.layout() == "-proxy api +proxy"
  if each(false, true) {
    fleet.obey("h1")
    expect fleet.layout() == "api proxy"
  } else {
    fleet.cluster.hosts["h1"].mark_stops_sent()
    fleet.declare("api", app(0, 8))
    expect fleet.layout() == "-proxy -api"
  }
}

// h1 is full with proxy and one copy of api.
fn with_pair(api: App = app(1, 8)) -> Fleet {
  var fleet = Fleet([10])
  fleet.declare("proxy", app(1, 2, priority: each(0, 5)))
  fleet.declare("api", beside("proxy", api))
  fleet.all_obey()
  fleet
}

test "a companion goes where its follower's replacement can, and isn't stopped before it" {
  var fleet = with_pair(app(1, 8, priority: each(0, 9)))
  fleet.add_host("h2", 4)
  fleet.drain("h1")
  expect fleet.layout() == "proxy api | "
  expect explain.held_by(fleet.cluster, fleet.cluster.hosts["h1"]) == ["api", "proxy"]
  expect explain.drain_waiting(fleet.cluster, "proxy") is some(found)
    and found.hosts[1].reasons is [:moves_with_followers]
  fleet.add_host("h3", 10)
  fleet.run_only("h3", ["proxy"])
  expect fleet.layout() == "proxy api |  | proxy api"
  fleet.obey("h3")
  expect fleet.layout() == "-proxy -api |  | proxy api"
}

test "a companion that wasn't brought gets its replacement once nothing needs it" {
  var fleet = with_pair()
  fleet.add_host("h2", 12)
  fleet.declare("proxy", app(2, 2))
  fleet.drain("h1")
  expect fleet.layout() == "proxy api | proxy api"
  fleet.obey("h2")
  expect fleet.layout() == "proxy -api | proxy api proxy"
}

test "only a replacement brings a companion that's needed on a draining host" {
  var fleet = with_pair(app(2, 8))
  fleet.add_host("h2", 10)
  fleet.drain("h1")
  fleet.obey("h2")
  expect fleet.layout() == "-proxy -api | proxy api"
}

test "draining its host moves a blocked pair" {
  var fleet = with_pair()
  fleet.add_host("h2", 20)
  fleet.run_only("h1", [], stray: "stray")
  expect fleet.layout() == "proxy api | "
  fleet.drain("h1")
  expect fleet.layout() == "proxy api | proxy api"
  fleet.obey("h2")
  expect fleet.layout() == "-proxy -api | proxy api"
  stopped = fleet.cluster.hosts["h1"].processes.map(it => copy it.id)
  fleet.report("h1", Report { running: ["stray"], stopped })
  expect fleet.cluster.hosts["h1"].drain() == :draining
  fleet.obey("h1")
  expect fleet.cluster.hosts["h1"].drain() == :drained
}

test "a companion that's needed on two draining hosts stays on both, and gets one replacement" {
  var fleet = with_pair(app(1, 4))
  fleet.declare("web", beside("proxy", app(1, 4)))
  fleet.obey("h1")
  fleet.add_host("h2", 10)
  fleet.drain("h1")
  fleet.run_only("h2", ["proxy", "api"])
  fleet.drain("h2")
  expect fleet.layout() == "proxy -api web | proxy api -web"
  fleet.add_host("h3", 10)
  fleet.obey("h3")
  expect fleet.layout() == "-proxy -api -web | -proxy -api -web | proxy api web"
}

// h1 is draining, and h2 has been told to start db's replacement. h3 is empty.
fn with_move() -> Fleet {
  var fleet = Fleet([8, 9, 10])
  fleet.declare("db", app(1, 8))
  fleet.obey("h1")
  fleet.drain("h1")
  fleet
}

test "a copy gets another replacement if the first one's host is drained" {
  var fleet = with_move()
  fleet.drain("h2")
  expect fleet.layout() == "db | -db | db"
  fleet.run_only("h2", ["db"])
  expect fleet.layout() == "db | -db | db"
}

test "a copy gets another replacement if the first is lost, and keeps the one that runs" {
  var fleet = with_move()
  fleet.lose("h2")
  expect fleet.layout() == "db | db | db"
  fleet.obey("h2")
  expect fleet.layout() == "-db | db | -db"
}

test "a move goes on when either process is restarted under a new id" {
  var fleet = with_move()
  name = each("h1", "h2")
  fleet.report(name, Report { running: [], stopped: [fleet.cluster.hosts[name].processes[0].id] })
  expect fleet.layout() == "db | db | " and fleet.cluster.hosts[name].to_start().size == 1
  fleet.obey("h2")
  expect fleet.layout() == "-db | db | "
}

test "a replacement that has yet to run is updated, and the old copy waits for the new one" {
  var fleet = with_move()
  fleet.declare("db", App { ..app(1, 8), command: "v2" })
  expect fleet.layout() == "db | -db | db"
  fleet.obey("h3")
  expect fleet.layout() == "-db | -db | db"
}

test "a host that's drained while it's lost comes back to a move that's under way" {
  var fleet = Fleet([8, 9, 10])
  fleet.declare("db", app(1, 8))
  fleet.lose("h1")
  fleet.drain("h1")
  fleet.obey("h1")
  expect fleet.layout() == "db | db | "
}

test "among equals, a copy with no place comes before a replacement" {
  var fleet = Fleet([8])
  priority = each(0, 1)
  fleet.declare("db", app(1, 8, priority))
  fleet.declare("web", app(1, 4))
  fleet.drain("h1")
  fleet.add_host("h2", 8)
  expect fleet.layout() == if priority == 0 { "db | web" } else { "db | db" }
}

test "scaling down stops a draining host's copy that has no replacement, though it's the oldest" {
  var fleet = Fleet([8, 8])
  fleet.declare("web", app(2, 8))
  fleet.all_obey()
  fleet.drain("h1")
  fleet.declare("web", app(1, 8))
  expect fleet.layout() == "-web | web"
  expect fleet.cluster.hosts["h1"].processes[0].stage is :stopping(:not_needed)
}

test "scaling down stops a copy and its replacement together" {
  var fleet = Fleet([8, 10])
  fleet.declare("web", app(2, 4))
  fleet.all_obey()
  fleet.drain("h1")
  fleet.declare("web", app(1, 4))
  expect fleet.layout() == "web -web | web -web"
}

test "scaling down keeps a draining host's companion that a follower needs" {
  var fleet = with_pair()
  fleet.add_host("h2", 2)
  fleet.declare("proxy", app(2, 2))
  fleet.all_obey()
  fleet.drain("h1")
  fleet.declare("proxy", app(1, 2))
  expect fleet.layout() == "proxy api | -proxy"
}

test "a lost host's copy isn't stopped because its replacement's host is drained" {
  var fleet = with_move()
  fleet.lose("h1")
  fleet.drain("h2")
  expect fleet.layout() == "db | db | db"
}

test "a companion's surplus copy that's stopping doesn't keep its replacement from being brought" {
  var fleet = with_pair()
  fleet.add_host("h2", 2)
  fleet.declare("proxy", app(2, 2))
  fleet.declare("proxy", app(1, 2))
  fleet.add_host("h3", 10)
  fleet.drain("h1")
  expect fleet.layout() == "proxy api | -proxy | proxy api"
}

test "a drained stop is called off if its replacement goes, but not for another copy's sake" {
  var fleet = Fleet([8, 9])
  fleet.declare("db", app(1, 8))
  fleet.obey("h1")
  fleet.drain("h1")
  fleet.obey("h2")
  expect fleet.layout() == "-db | db"
  match each(0..3) {
    0 => {
      fleet.declare("db", app(2, 8))
      expect fleet.layout() == "-db | db"
    }
    1 => {
      fleet.lose("h2")
      expect fleet.layout() == "db | db"
    }
    else => {
      fleet.declare("api", app(1, 8, priority: 1))
      expect fleet.layout() == "db | -db +api"
    }
  }
}

test "a replacement's host can be drained while another copy has no place" {
  var fleet = Fleet([8])
  fleet.declare("db", app(1, 8))
  fleet.drain("h1")
  fleet.add_host("h2", 8)
  fleet.declare("db", app(2, 8))
  fleet.drain("h2")
  expect fleet.layout() == "db | -db"
}

test "a companion that's spared on a draining host frees the room that was reserved for another" {
  var fleet = Fleet([10])
  fleet.declare("proxy", app(2, 2))
  fleet.declare("api", beside("proxy", app(1, 6)))
  fleet.declare("proxy", App { ..app(1, 2), command: "v2" })
  fleet.drain("h1")
  expect fleet.layout() == "-proxy -proxy api +proxy"
  fleet.declare("proxy", App { ..app(3, 2), command: "v2" })
  expect fleet.layout() == "proxy proxy api"
}

test "two replacements that both become copies aren't taken for one in a later drain" {
  var fleet = with_move()
  fleet.lose("h1")
  fleet.lose("h2")
  fleet.obey("h3")
  fleet.declare("db", app(2, 8))
  fleet.obey("h2")
  for name in ["h2", "h3"] { fleet.drain(name) }
  expect fleet.layout() == "db | db | db"
}

test "a lost replacement that comes back blocked gives way to one that can start" {
  var fleet = with_move()
  fleet.lose("h2")
  fleet.run_only("h2", [], stray: "stray")
  expect fleet.layout() == "db | -db | db"
}

test "scaling down keeps the blocked copy whose replacement can start" {
  var fleet = Fleet([10])
  fleet.declare("web", app(2, 5))
  fleet.run_only("h1", [], stray: "stray")
  fleet.drain("h1")
  fleet.add_host("h2", 5)
  fleet.add_host("h3", 5)
  fleet.run_only("h2", [], stray: "stray")
  fleet.declare("web", app(1, 5))
  expect fleet.layout() == "-web web | -web | web"
}

test "ending a drain keeps a running companion, though a follower has joined its replacement" {
  var fleet = Fleet([2, 10])
  fleet.declare("proxy", app(1, 2))
  fleet.obey("h1")
  fleet.declare("api", beside("proxy", app(1, 8, priority: each(0, 9))))
  fleet.drain("h1")
  expect fleet.layout() == "proxy | proxy api"
  fleet.end_drain("h1")
  expect fleet.layout() == "proxy | -proxy -api"
}

// Drains h1 until proxy and b have moved to h2, which has no room for a.
fn Fleet.hold_drain(edit self) {
  @add_host("h2", 4)
  @all_obey()
  @drain("h1")
  @obey("h2")
  @obey("h1")
}

// h1 runs proxy, and its followers a and b.
fn with_two_followers() -> Fleet {
  var fleet = Fleet([16])
  fleet.declare("proxy", App { ..app(1, 3), avoid: ["proxy"] })
  fleet.declare("a", beside("proxy", app(1, 4)))
  fleet.declare("b", beside("proxy", app(1, 1, priority: 2)))
  fleet
}

test "ending a held drain brings a moved follower back, rather than stop one on a third host" {
  var fleet = with_two_followers()
  fleet.add_host("h3", 4)
  fleet.declare("proxy", App { ..app(2, 3), avoid: ["proxy"] })
  fleet.declare("c", App { ..beside("proxy", app(1, 1, priority: 1)), avoid: ["a", "b"] })
  fleet.hold_drain()
  expect fleet.layout() == "proxy a | proxy c | proxy b"
  fleet.end_drain("h1")
  expect fleet.layout() == "proxy a b | proxy c | -proxy -b"
}

test "ending a held drain stops no follower if a third host's companion has none" {
  var fleet = with_two_followers()
  fleet.add_host("h3", 3)
  fleet.declare("proxy", App { ..app(2, 3), avoid: ["proxy"] })
  fleet.hold_drain()
  fleet.end_drain("h1")
  expect fleet.layout() == "proxy a | -proxy | proxy b"
}

test "ending a drain keeps the more important follower's companion, if the other has a place" {
  var fleet = with_two_followers()
  fleet.obey("h1")
  fleet.add_host("h2", 8)
  fleet.drain("h1")
  fleet.run_only("h2", ["proxy", "b"])
  fleet.obey("h1")
  fleet.end_drain("h1")
  expect fleet.layout() == "-proxy -a | proxy b a"
}

test "a follower of two keeps both companions, when one has to stay for a follower that can't move" {
  var fleet = Fleet([20])
  for name in ["cache", "proxy"] { fleet.declare(name, app(1, 1)) }
  fleet.declare("a", beside("proxy", app(1, 9)))
  fleet.declare("b", App { ..app(1, 1), share_host_with: ["cache", "proxy"] })
  fleet.declare("c", beside("cache", app(1, 1, priority: 5)))
  fleet.obey("h1")
  fleet.add_host("h2", 4)
  fleet.drain("h1")
  fleet.run_only("h2", ["cache", "proxy", "c"])
  fleet.obey("h1")
  fleet.end_drain("h1")
  expect fleet.layout() == "cache proxy a b c | -cache -c -proxy -b"
}

// web ran on h1 and h2, and may have `more` copies that wait. h1 is stopping its copy for an
// update.
fn with_update(more: Copies = 0) -> Fleet {
  var fleet = Fleet([2, 2])
  fleet.declare("web", app(2, 2))
  fleet.all_obey()
  fleet.declare("web", App { ..app(Copies(2 + more), 2), command: "v2" })
  expect fleet.layout() == "-web +web | web"
  fleet
}

// The same, once h1 has been told of that, and drained.
fn with_held_update(more: Copies = 0) -> Fleet {
  var fleet = with_update(more)
  fleet.cluster.hosts["h1"].mark_stops_sent()
  fleet.drain("h1")
  fleet.obey("h1")
  expect fleet.layout() == " | web"
  fleet
}

test "an update waits for the replacement that a drain gave up, whatever else changes" {
  var fleet = with_held_update(more: each(0, 1))
  web = copy fleet.cluster.apps["web"]
  match each(0..5) {
    0 => fleet.lose("h1")
    1 => fleet.declare("web", App { ..web, command: "v3" })
    2 => fleet.declare("web", App { ..web, copies: 2 })
    3 => {
      fleet.lose("h2")
      fleet.obey("h2")
    }
    else => {
      fleet.declare("job", app(1, 2, priority: 1))
      fleet.declare("job", app(0, 2))
    }
  }

  expect fleet.layout() == " | web" and explain.update_waiting(fleet.cluster, "web") is not none
}

test "an update still waits if another copy gets the room when the drain ends" {
  var fleet = with_held_update()
  fleet.declare("proxy", app(1, 2))
  fleet.declare("api", beside("proxy", app(1, 9)))
  fleet.end_drain("h1")
  expect fleet.layout() == "proxy | web"
}

test "an update goes on once that replacement runs, or is scaled away, lost or displaced" {
  var fleet = with_held_update(more: 1)
  way = each(0..4)
  if way > 0 { fleet.add_host("h3", 2) }
  match way {
    0 => fleet.declare("web", App { ..app(1, 2), command: "v2" })
    1 => fleet.obey("h3")
    2 => fleet.lose("h3")
    else => {
      _ = fleet.cluster.hosts["h3"].change_offer(Offer { memory: 3, cpu: 100 })
      fleet.declare("db", app(1, 3, priority: 1))
    }
  }

  expect fleet.layout().starts_with(" | -web +web")
}

test "an update waits for no replacement if a drain lets the old copy stay" {
  var fleet = with_update(more: each(0, 1))
  fleet.drain("h1")
  expect fleet.layout() == "web | -web +web"
}

test "a reservation that's given up before an update begins doesn't hold it" {
  var fleet = Fleet([2, 2])
  fleet.declare("batch", app(1, 2))
  fleet.declare("web", app(2, 2, priority: 1))
  fleet.obey("h2")
  fleet.cluster.hosts["h1"].mark_stops_sent()
  fleet.drain("h1")
  fleet.declare("web", App { ..app(2, 2, priority: 1), command: "v2" })
  expect fleet.layout() == "-batch | -web +web"
}

test "a second try at an update waits for the broken copy to leave its draining host" {
  var fleet = with_update()
  fleet.obey("h1")
  fleet.drain("h1")
  fleet.declare("web", App { ..app(2, 2), command: "v3" })
  expect fleet.layout() == "web | web"
  expect explain.update_waiting(fleet.cluster, "web")?.hosts[1].reasons == [:awaiting_replacement]
}
