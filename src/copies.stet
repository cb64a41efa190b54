// Finds and counts a cluster's copies.
part of planner

pub data Place { host: Text, id: ProcessId }

pub fn Cluster.process_at(self, place: Place) -> read Process {
  host = @hosts[place.host]
  host.processes[host.position_of(place.id)]
}

// The result is by application.
fn Cluster.places(self, is_wanted: fn(Host, Process) -> Bool) -> Map<Text, List<Place>> {
  var places = Map<Text, List<Place>>()
  for name, host in @hosts {
    for process in host.processes {
      if not is_wanted(host, process) { continue }
      places.get_or_insert(process.template.app, []).push(Place { host: name, id: process.id })
    }
  }

  places
}

// An application's copies that have a place, each with its host.
pub fn Cluster.copies_of(self, app: Str) -> List<(Text, Process)> {
  var found = List<(Text, Process)>()
  for name, host in @hosts {
    if host.contact is :lost { continue }
    for process in host.processes {
      if process.template.app == app and process.is_staying() { found.push((name, process)) }
    }
  }

  found
}

// Counts each application's copies that have a place, apart from those that are stopping or lost.
pub fn Cluster.placed_copies(self) -> Map<Text, Int> {
  var counts = Map<Text, Int>()
  uncounted = moves.uncounted(moves.under_way(@hosts))
  for _, host in @hosts {
    if host.contact is :lost { continue }
    for process in host.processes {
      if process.is_staying() and not uncounted.has(process.id) {
        counts.increment(process.template.app)
      }
    }
  }

  counts
}

fn Cluster.staying_ids(self) -> Set<ProcessId> {
  var ids = Set<ProcessId>()
  for _, host in @hosts {
    for process in host.processes {
      if process.is_staying() { ids.add(process.id) }
    }
  }

  ids
}
