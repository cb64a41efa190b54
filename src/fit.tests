import ./app as declarations { App }
import ./fleet { Fleet, app }

test "a follower is no victim if a smaller copy of its companion stays" {
  var fleet = Fleet([10])
  fleet.declare("cache", app(1, 4))
  fleet.declare("web", App { ..app(1, 1, priority: 1), share_host_with: ["cache"] })
  fleet.declare("cache", app(2, 1))
  expect fleet.layout() == "cache web cache"
  host = fleet.cluster.hosts["h1"]
  expect assess(host, app(1, 7, priority: 9).template("db")) == :displacing([host.processes[0]])
}
