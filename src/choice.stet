// Ranks the hosts that could take a copy.
import ./app { Template }
import ./fit
import ./host { Host, Load, Process }
import ./ids { Ids }

// A copy to be placed. Its followers are the applications that need it as a companion.
pub data Demand { template: Frozen<Template>, followers: List<Frozen<Template>> }

// From best to worst, so nothing is displaced while any host has room without that.
pub type Way = now | after_stops | displacing

// Its fields are compared in order, and the lowest rank is the best.
pub data Rank {
  way: Int,
  highest_victim: Int,  // Any number of lesser victims is better than one that's more important.
  stops: Int,
  packing: (Int, Int, Int),
}

pub Rank is Ordered

pub data Choice { host: Text, way: Way, victims: List<Process>, rank: Rank }

// Returns none if the host can't take the copy.
pub fn Choice.of(name: Str, host: Host, demand: Demand) -> Choice? {
  if fit.is_plainly_full(host, demand.template) { return none }
  (way, victims): (Way, List<Process>) = match fit.assess(host, demand.template) {
    :now => (:now, [])
    :after_stops => (:after_stops, [])
    :displacing(found) => (:displacing, found)
    :rejected(_) => return none
  }

  load = host.staying().plus(demand.template)
  left = Load {
    memory: host.offer.memory - load.memory + victims.sum(victim => victim.template.memory),
    cpu: host.offer.cpu - load.cpu + victims.sum(victim => victim.template.cpu),
  }

  rank = Rank {
    way: Int(way),
    highest_victim: victims.map(victim => victim.template.priority).max() else 0,
    stops: victims.count(victim => victim.is_assigned()),
    packing: if demand.followers.is_empty() {
      (0, 0, slack(host, left))
    } else {
      for_followers(host, demand, left)
    },
  }

  Choice { host: name, way, victims, rank }
}

// Ranks a host for several copies that are placed in turn, if it can take them all. They come for
// the last one's sake, so each victim has to be less important than that one too.
pub fn rank_together(name: Str, host: Host, group: [Demand]) -> Rank? {
  priority = group[group.size - 1].template.priority
  var trial = copy host, ids = Ids("trial")
  var total = Rank { way: 0, highest_victim: 0, stops: 0, packing: (0, 0, 0) }
  for demand in group {
    Choice { victims, rank, .. } = try Choice.of(name, trial, demand)
    if victims.any(victim => victim.template.priority >= priority) { return none }
    trial.reserve(ids.next(), demand.template, victims.map(victim => copy victim.id))
    total = Rank {
      way: max(total.way, rank.way),
      highest_victim: max(total.highest_victim, rank.highest_victim),
      stops: total.stops + rank.stops,
      packing: rank.packing,
    }
  }

  total
}

// Returns the position of the best choice.
pub fn best(choices: [Choice]) -> Size? { choices.find_min_by(it => (it.rank, it.host[..])) }

// The share of the host's memory that would be left, plus that of its processor units, in
// millionths. Filling the tightest host keeps the large gaps for large copies.
fn slack(host: Host, left: Load) -> Int {
  left.memory * 1_000_000 / host.offer.memory + left.cpu * 1_000_000 / host.offer.cpu
}

// Packing a companion tightly would shut out its followers. So it prefers the host that it opens to
// the most followers, then one with their other companions, and then the most room for them.
fn for_followers(host: Host, demand: Demand, left: Load) -> (Int, Int, Int) {
  var present = Set<Str>(), avoided = Set<Str>()
  for process in host.processes {
    if not process.is_staying() { continue }
    present.add(process.template.app)
    for name in process.template.avoid { avoided.add(name) }
  }

  var opened = 0, other_companions = 0
  for follower in demand.followers {
    is_welcome = follower.memory <= left.memory
      and follower.cpu <= left.cpu
      and not avoided.has(follower.app)
      and not follower.avoid.any(name => present.has(name))
    if is_welcome and not present.has(demand.template.app) {
      opened += 1
      other_companions += follower.companions.count(name => present.has(name))
    }
  }

  room = min(
    left.memory * 1_000_000 / demand.followers.sum(follower => follower.memory),
    left.cpu * 1_000_000 / demand.followers.sum(follower => follower.cpu),
  )

  (-opened, -other_companions, -room)
}
