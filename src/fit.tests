import ./app as declarations { Amount, App, Names }
import ./fleet { Fleet, app, beside }
import ./host { Report }
import ./ids { Ids }

test "a follower is no victim if a smaller copy of its companion stays" {
  var fleet = Fleet([10])
  fleet.declare("cache", app(1, 4))
  fleet.declare("web", beside("cache", app(1, 1, priority: 1)))
  fleet.declare("cache", app(2, 1))
  expect fleet.layout() == "cache web cache"
  host = fleet.cluster.hosts["h1"]
  expect assess(host, app(1, 7, priority: 9).template("db")) == :displacing([host.processes[0]])
}

test "a copy displaces its companion's old copy, if a smaller one is there" {
  var fleet = Fleet([10])
  fleet.declare("proxy", app(1, 6))
  fleet.obey("h1")
  fleet.declare("proxy", app(2, 1))
  fleet.declare("api", beside("proxy", app(1, 5, priority: 9)))
  expect fleet.layout() == "-proxy proxy +api +proxy"
}

test "a companion's old copy isn't protected by a follower that a smaller one will do for" {
  var fleet = Fleet([10])
  fleet.declare("proxy", app(1, 6))
  fleet.declare("api", beside("proxy", app(1, 1, priority: 9)))
  fleet.declare("proxy", app(2, 1))
  host = fleet.cluster.hosts["h1"]
  expect assess(host, app(1, 8, priority: 5).template("db")) == :displacing([host.processes[0]])
  expect assess(host, app(1, 9, priority: 5).template("db"))
    == :rejected([:not_enough_memory(Shortfall { needed: 9, obtainable: 8 })])
}

// A full host, with two copies of each companion. The first of companion n takes 2^n more memory,
// and the second as many more processor units, so no mix beats another.
fn host_with_trade_offs(companions: Int) -> Host {
  total = (1 << companions) - 1 + 2 * companions
  var host = Host(Offer { memory: Amount(total), cpu: Amount(total) }), ids = Ids("p")
  host.take_report(Report { running: [] }, edit ids)
  for number in 0..companions {
    large = Amount(1 + (1 << number))
    for declared in [app(2, large), App { ..app(2, 1), cpu: large }] {
      host.reserve(ids.next(), Frozen.of(declared.template("c{number}")))
    }
  }

  host
}

fn follower(companions: Int, memory: Int, cpu: Int) -> Template {
  names = Names(List.filled_by(companions, number => Name("c{number}")))
  App { ..app(1, Amount(memory), priority: 1), cpu: Amount(cpu), share_host_with: names }.template(
    "api"
  )
}

test "the one mix of eight companions' copies that leaves enough of both resources is found" {
  host = host_with_trade_offs(8)
  for extra in 0..256 by 15 {
    (memory, cpu) = (8 + extra, 8 + 255 - extra)
    expect assess(host, follower(8, memory, cpu)) is :displacing(victims) and victims.size == 8
  }

  // Either could be had, but not both.
  expect assess(host, follower(8, 109, 163)) == :rejected([
    :not_enough_memory(Shortfall { needed: 109, obtainable: 108 }),
    :not_enough_cpu(Shortfall { needed: 163, obtainable: 162 }),
  ])
}

test "with too many mixes to try, it finds the ends and any that has a little to spare" {
  host = host_with_trade_offs(16)
  (memory, cpu) = each((16, 16 + 65_535), (16 + 65_535, 16), (30_000, 34_000))
  expect assess(host, follower(16, memory, cpu)) is :displacing(_)
}
