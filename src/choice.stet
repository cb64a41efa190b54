// Ranks the hosts that could take a copy.
import ./app { Template }
import ./fit
import ./host { Host, Load, Process }

// A copy to be placed. Its followers are the applications that need it as a companion.
pub data Demand {
  template: Frozen<Template>,
  followers: List<Frozen<Template>>,
  is_spread: Bool,
  bringable: List<Bringable> = [],  // each after its own companions
  is_replacement: Bool = false,     // of a copy on a draining host
}

// A companion that a copy may bring to a host that lacks it.
pub data Bringable {
  template: Frozen<Template>,
  is_scarce: Bool,                  // whether more copies wait for it than it has with no place
  sharers: List<Frozen<Template>>,  // its followers, if several copies would have to share this one
}

// From best to worst, so nothing is displaced while any host has room without that.
pub type Way = now | after_stops | displacing

// Its fields are compared in order, and the lowest rank is the best.
pub data Rank {
  way: Int,             // A spread copy minds waiting for a stop only after `copies`.
  highest_victim: Int,  // Any number of lesser victims is better than one that's more important.
  stops: Int,
  copies: Int,  // of its own on the host, if it's spread
  waits: Bool,
  brings_scarce: Bool,
  packing: (Int, Int, Int),
}

pub Rank is Ordered

pub data Choice {
  host: Text,
  way: Way,
  victims: List<Process>,
  brought: List<Frozen<Template>>,
  rank: Rank,
}

// Returns none if the host can't take the copy.
pub fn Choice.of(name: Str, host: Host, demand: Demand) -> Choice? {
  if fit.is_plainly_full(host, demand.template) { return none }
  lacking = demand.lacking_on(host)
  brought = lacking.map(at => copy demand.bringable[at].template)
  (way, victims): (Way, List<Process>) = match fit.assess(host, demand.template, brought) {
    :now => (:now, [])
    :after_stops => (:after_stops, [])
    :displacing(found) => (:displacing, found)
    :rejected(_) => return none
  }

  var load = host.staying().plus(demand.template)
  for companion in brought { load = load.plus(companion) }
  left = Load {
    memory: host.offer.memory - load.memory + victims.sum(victim => victim.template.memory),
    cpu: host.offer.cpu - load.cpu + victims.sum(victim => victim.template.cpu),
  }

  rank = Rank {
    way: Int(if way is :after_stops and demand.may_wait_on(host) { Way.now } else { way }),
    highest_victim: victims.map(victim => victim.template.priority).max() else 0,
    stops: victims.count(victim => victim.is_assigned()),
    copies: if demand.is_spread { demand.copies_on(host) } else { 0 },
    waits: way is not :now,
    brings_scarce: lacking.any(at => demand.bringable[at].is_scarce),
    packing: packing(host, demand, lacking, left),
  }

  Choice { host: name, way, victims, brought, rank }
}

fn Demand.copies_on(self, host: Host) -> Int {
  host.processes.count(it => it.is_staying() and it.template.app == @template.app)
}

// Whether it would wait for this host's stops, rather than go where it has more copies. It doesn't
// while a victim there might still be spared, or that could be displaced just to spread it.
fn Demand.may_wait_on(self, host: Host) -> Bool {
  @is_spread
    and host.is_available()
    and not host.processes.any(it => it.may_resume() and it.stage is :stopping(:displaced(_)))
}

// A copy that's reserved on this host leaves it only for one with at most so many of its copies.
// Returns none if any will do.
pub fn Demand.most_to_leave(self, host: Host) -> Int? {
  if @may_wait_on(host) { @copies_on(host) - 1 } else { none }
}

// The positions in `bringable` of the companions that the host lacks, and of theirs in turn.
fn Demand.lacking_on(self, host: Host) -> List<Int> {
  var lacking = List<Int>()
  if @bringable.is_empty() { return lacking }
  var wanted = Set.of(@template.companions.map(name => name[..]))
  for at, companion in reverse @bringable {
    Template { app, companions, .. } = companion.template
    if not wanted.has(app) or host.has_staying(app) { continue }
    lacking.push(at)
    for name in companions { wanted.add(name) }
  }

  lacking.reversed()
}

// Returns the position of the best choice.
pub fn best(choices: [Choice]) -> Size? { choices.find_min_by(it => (it.rank, it.host[..])) }

// `left` is what the host would have once the copy is there, with the companions that it lacks.
fn packing(host: Host, demand: Demand, lacking: [Int], left: Load) -> (Int, Int, Int) {
  Template { app, memory, cpu, .. } = demand.template
  if lacking.last_where(at => not demand.bringable[at].sharers.is_empty()) is some(at) {
    shared = demand.bringable[at]
    room = Load { memory: left.memory + memory, cpu: left.cpu + cpu }
    return for_followers(host, shared.template.app, shared.sharers, room)
  }

  if demand.followers.is_empty() { return (0, 0, slack(host, left)) }
  for_followers(host, app, demand.followers, left)
}

// The share of the host's memory that would be left, plus that of its processor units, in
// millionths. Filling the tightest host keeps the large gaps for large copies.
fn slack(host: Host, left: Load) -> Int {
  left.memory * 1_000_000 / host.offer.memory + left.cpu * 1_000_000 / host.offer.cpu
}

// Packing a companion tightly would shut out its followers. So it prefers the host that it opens to
// the most followers, then one with their other companions, and then the most room for them.
fn for_followers(
  host: Host,
  app: Str,
  followers: [Frozen<Template>],
  left: Load,
) -> (Int, Int, Int) {
  var present = Set<Str>(), avoided = Set<Str>()
  for process in host.processes {
    if not process.is_staying() { continue }
    present.add(process.template.app)
    for name in process.template.avoid { avoided.add(name) }
  }

  var opened = 0, other_companions = 0
  for follower in followers {
    is_welcome = follower.memory <= left.memory
      and follower.cpu <= left.cpu
      and not avoided.has(follower.app)
      and not follower.avoid.any(name => present.has(name))
    if is_welcome and not present.has(app) {
      opened += 1
      other_companions += follower.companions.count(name => present.has(name))
    }
  }

  room = min(
    left.memory * 1_000_000 / followers.sum(follower => follower.memory),
    left.cpu * 1_000_000 / followers.sum(follower => follower.cpu),
  )

  (-opened, -other_companions, -room)
}
