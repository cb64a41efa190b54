import ./app as declarations { App }
import ./fleet { Fleet, app }

test "a draining host gets no new copy until the drain ends" {
  var fleet = Fleet([10])
  fleet.drain("h1")
  fleet.declare("web", app(1, 4))
  expect fleet.layout() == ""
  fleet.end_drain("h1")
  expect fleet.layout() == "web"
}

test "a draining host's reservation is placed again, and its victim is spared" {
  var fleet = Fleet([10, 10])
  fleet.declare("batch", app(1, 10))
  fleet.declare("web", app(1, 10, priority: 1))
  fleet.declare("db", app(1, 10, priority: 9))
  expect fleet.layout() == "-batch +db | web"
  fleet.drain("h1")
  expect fleet.layout() == "batch | -web +db"
}

test "a companion keeps its reservation on a draining host while an assigned copy needs it" {
  var fleet = Fleet([10])
  fleet.declare("proxy", app(1, 2))
  fleet.declare("api", App { ..app(1, 8), share_host_with: ["proxy"] })
  fleet.all_obey()
  fleet.declare("proxy", App { ..app(1, 2), command: "v2" })
  fleet.drain("h1")
  expect fleet.layout() == "-proxy api +proxy"
  if each(false, true) {
    fleet.obey("h1")
    expect fleet.layout() == "api proxy"
  } else {
    fleet.cluster.hosts["h1"].mark_stops_sent()
    fleet.declare("api", app(0, 8))
    expect fleet.layout() == "-proxy -api"
  }
}
