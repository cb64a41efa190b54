import ./app as declarations { Amount, App, Name, Priority }
import ./fleet { Fleet, app, beside }

test "a companion that loses its host goes where its follower can come too" {
  var fleet = Fleet([10])
  fleet.declare("cache", app(1, 4))
  fleet.declare("web", beside("cache", app(1, 6)))
  fleet.add_host("h2", 4)
  fleet.add_host("h3", 10)
  fleet.lose("h1")
  expect fleet.layout() == "cache web |  | cache web"
}

test "a companion's copies spread out, so that its follower's can" {
  var fleet = Fleet([10, 100])
  fleet.declare("web", App { ..app(2, 1), avoid: ["web"], share_host_with: ["cache"] })
  fleet.declare("cache", app(2, 1))
  expect fleet.layout() == "cache web | cache web"
}

test "a follower's two companions go to one host, which has nothing that it avoids" {
  var fleet = Fleet([100])
  fleet.declare("noisy", app(1, 1))
  fleet.add_host("h2", 10)
  fleet.add_host("h3", 10)
  fleet.declare("web", App { ..app(1, 1), avoid: ["noisy"], share_host_with: ["a", "b"] })
  fleet.declare("a", app(1, 2))
  fleet.declare("b", app(1, 2))
  expect fleet.layout() == "noisy | a b web | "
}

test "one more copy of a companion makes way for a follower that was shut out" {
  var fleet = Fleet([4, 5, 10])
  fleet.declare("cache", app(1, 4))
  fleet.declare("web", beside("cache", app(1, 6)))
  expect fleet.layout() == "cache |  | "
  fleet.declare("cache", app(2, 4))
  fleet.declare("cache", app(1, 4))
  expect fleet.layout() == "-cache |  | cache web"
}

// Declares an application, and a companion of its own that takes 1 unit of memory.
fn Fleet.declare_pair(edit self, name: Str, memory: Amount, priority: Priority = 0) {
  @declare("{name}-side", app(1, 1, priority))
  @declare(name, App { ..app(1, memory, priority), share_host_with: [Name("{name}-side")] })
}

test "two pairs that lose their host don't both count on the same room" {
  var fleet = Fleet([20])
  for name in ["a", "b"] { fleet.declare_pair(name, 8) }
  for (name, memory) in [("h2", 12), ("h3", 10)] { fleet.add_host(name, memory) }
  fleet.lose("h1")
  expect fleet.layout() == "a-side a b-side b | a-side a | b-side b"
}

test "an important pair that loses its host displaces, even if the companion alone has room" {
  var fleet = Fleet([10])
  fleet.declare_pair("db", 9, priority: 9)
  fleet.add_host("h2", 10)
  fleet.declare("batch", app(1, 10))
  fleet.add_host("h3", 2)
  fleet.lose("h1")
  expect fleet.layout() == "db-side db | -batch +db-side +db | "
}

test "a companion doesn't displace on a host where its follower can't come" {
  var fleet = Fleet([10])
  fleet.declare_pair("db", 9, priority: 9)
  for (name, memory) in [("h2", 10), ("h3", 2)] { fleet.add_host(name, memory) }
  fleet.declare("batch", app(1, 10, priority: 1))
  fleet.declare("tiny", app(1, 2))
  fleet.lose("h1")
  expect fleet.layout() == "db-side db | -batch +db-side +db | tiny"
}

test "of two followers that need their companion on different hosts, the more important gets it" {
  var fleet = Fleet([10, each(9, 11)])
  fleet.declare("db-only", App { ..app(1, 5, priority: 9), avoid: ["batch"] })
  fleet.declare("batch-only", App { ..app(1, 5, priority: 9), avoid: ["db", "db-only"] })
  fleet.declare("db", beside("cache", app(1, 1, priority: 9)))
  fleet.declare("batch", beside("cache", app(1, 1)))
  fleet.declare("cache", app(1, 1, priority: 1))
  expect fleet.layout().contains("db-only cache db")
}

test "a follower that can stay once its companion's new copy moves isn't placed twice" {
  var fleet = Fleet([3, 4])
  base = App { ..app(1, 1, priority: 2), avoid: ["base"] }
  mid = beside("base", app(1, 1, priority: 3))
  fleet.declare("base", base)
  fleet.declare("mid", mid)
  fleet.declare("leaf", beside("mid", app(1, 1)))
  fleet.cluster.apps["base"] = App { ..base, copies: 2 }
  fleet.declare("mid", App { ..mid, copies: 2 })
  expect fleet.layout() == "base mid leaf | base mid"
}
