// Whether a host could take a copy, found by trying every set of victims.
import ../app { Name, Template }
import ../host { Host, Offer, Process }
import ../ids { ProcessId }
import ../planner { Cluster }
import ./terms { apps_of, has_companions, must_avoid, staying }

pub fn takes_copies(host: Host) -> Bool {
  host.contact is :up and host.unknown.is_empty() and not host.is_draining
}

pub fn is_within(processes: [Process], offer: Offer, memory: Int = 0, cpu: Int = 0) -> Bool {
  processes.sum(it => it.template.memory) + memory <= offer.memory
    and processes.sum(it => it.template.cpu) + cpu <= offer.cpu
}

// Whether a copy of this size could be beside these processes.
pub fn could_join(
  cluster: Cluster,
  kept: [Process],
  offer: Offer,
  app: Name,
  memory: Int,
  cpu: Int,
) -> Bool {
  present = apps_of(kept) + [app]
  is_within(kept, offer, memory, cpu)
    and not kept.any(it => must_avoid(cluster, app, it.template.app))
    and present.all(each_app => has_companions(cluster, each_app, present))
}

// Lists what would stay on the host after displacing each set of lesser processes, including none.
pub fn ways_to_displace(cluster: Cluster, host: Host, name: Name) -> List<List<Process>> {
  var ways: List<List<Process>> = [[]]
  for process in staying(host) {
    is_lesser = cluster.apps[process.template.app].priority < cluster.apps[name].priority
    keeping = ways.map(kept => kept + [process])
    ways = if is_lesser { ways + keeping } else { keeping }
  }

  ways
}

pub fn could_be_placed(cluster: Cluster, host: Host, name: Name) -> Bool {
  if not takes_copies(host) { return false }
  app = cluster.apps[name]
  ways_to_displace(cluster, host, name)
    .any(kept => could_join(cluster, kept, host.offer, name, app.memory, app.cpu))
}

// A new copy, and then one of each companion that the host lacks, and of theirs.
pub fn group_on(cluster: Cluster, host: Host, name: Name) -> List<Process>? {
  present = apps_of(staying(host))
  var group: List<Name> = [name], at = 0
  while at < group.size {
    for companion in cluster.apps[group[at]].share_host_with {
      if not cluster.apps.has(companion) { return none }
      if not present.has(companion) { group.push_unique(companion) }
    }

    at += 1
  }

  group.map(app => Process {
    id: ProcessId(app),
    template: Frozen.of(cluster.apps[app].template(app)),
    stage: :reserved,
  })
}

pub fn could_all_join(cluster: Cluster, kept: [Process], offer: Offer, group: [Process]) -> Bool {
  kept.size + group.size <= 250 and group.all(member => {
    Template { app, memory, cpu, .. } = member.template
    could_join(cluster, group.filter(it => it != member) + copy kept, offer, app, memory, cpu)
  })
}

// Whether a copy could go there by displacing what it may itself, and bringing only the
// `available`.
pub fn could_bring_companions(cluster: Cluster, host: Host, name: Name, available: [Name]) -> Bool {
  if not takes_copies(host) { return false }
  group = group_on(cluster, host, name) else return false
  apps_of(group[1..]).all(app => available.has(app))
    and ways_to_displace(cluster, host, name)
      .any(kept => could_all_join(cluster, kept, host.offer, group))
}
