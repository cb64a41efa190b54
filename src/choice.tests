import ./app as declarations { App }
import ./fleet { Fleet, app }

test "a companion that loses its host goes where its follower can come too" {
  var fleet = Fleet([10])
  fleet.declare("cache", app(1, 4))
  fleet.declare("web", App { ..app(1, 6), share_host_with: ["cache"] })
  fleet.add_host("h2", 4)
  fleet.add_host("h3", 10)
  fleet.lose("h1")
  expect fleet.layout() == "cache web |  | cache web"
}

test "a companion's copies spread out, so that its follower's can" {
  var fleet = Fleet([10, 100])
  fleet.declare("web", App { ..app(2, 1), avoid: ["web"], share_host_with: ["cache"] })
  fleet.declare("cache", app(2, 1))
  expect fleet.layout() == "cache web | cache web"
}

test "a follower's two companions go to one host, which has nothing that it avoids" {
  var fleet = Fleet([100])
  fleet.declare("noisy", app(1, 1))
  fleet.add_host("h2", 10)
  fleet.add_host("h3", 10)
  fleet.declare("web", App { ..app(1, 1), avoid: ["noisy"], share_host_with: ["a", "b"] })
  fleet.declare("a", app(1, 2))
  fleet.declare("b", app(1, 2))
  expect fleet.layout() == "noisy | a b web | "
}

test "one more copy of a companion makes way for a follower that was shut out" {
  var fleet = Fleet([4, 5, 10])
  fleet.declare("cache", app(1, 4))
  fleet.declare("web", App { ..app(1, 6), share_host_with: ["cache"] })
  expect fleet.layout() == "cache |  | "
  fleet.declare("cache", app(2, 4))
  fleet.declare("cache", app(1, 4))
  expect fleet.layout() == "-cache |  | cache web"
}
