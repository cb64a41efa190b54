// Decides where copies run. It works on plain values, and knows nothing of HTTP or the store.
import ./app { App, Template }
import ./host { Host }
import ./ids { Ids }

// Both are by name.
pub data Cluster { apps: Map<Text, App> = Map(), hosts: Map<Text, Host> = Map() }

// Brings the hosts as near as they can get to what's declared.
pub fn Cluster.plan(edit self, edit ids: Ids) {
  @stop_surplus()
  placed = @placed_copies()
  for name in @names_by_priority() {
    app = copy @apps[name]
    template = app.template(name)
    for _ in (placed.get(name) else 0)..app.copies {
      chosen = @tightest_host(template) else break
      @hosts[chosen].assign(ids.next(), template)
    }
  }
}

// Counts each application's copies that have a place, apart from those that are stopping or lost.
pub fn Cluster.placed_copies(self) -> Map<Text, Int> {
  var counts = Map<Text, Int>()
  for _, host in @hosts {
    if host.contact is :lost { continue }
    for process in host.processes {
      if not process.is_stopping() { counts.increment(process.template.app) }
    }
  }

  counts
}

data Spare { app: Text, host: Text, id: Text, is_running: Bool }

// Stops the copies that an application has too many of: first any that aren't running yet, and then
// the newest.
fn Cluster.stop_surplus(edit self) {
  var surplus = @placed_copies()
  for name, edit count in surplus { count -= @apps.get(name)?.copies else 0 }

  var spares = List<Spare>()
  for name, host in @hosts {
    if host.contact is :lost { continue }
    for process in host.processes {
      app = process.template.app
      if process.is_stopping() or surplus[app] <= 0 { continue }
      spares.push(Spare { app, host: name, id: process.id, is_running: process.is_running })
    }
  }

  spares.sort_by(spare => (not spare.is_running, spare.id[..]))
  for spare in reverse spares {
    if surplus[spare.app] == 0 { continue }
    @hosts[spare.host].stop(spare.id, :not_needed)
    surplus[spare.app] -= 1
  }
}

fn Cluster.names_by_priority(self) -> List<Text> {
  @apps.keys().sorted_by(name => (-@apps[name].priority, name[..]))
}

fn Cluster.tightest_host(self, template: Template) -> Text? {
  with_room = @hosts.keys().filter(name => {
    host = @hosts[name]
    host.is_available() and host.offer.covers(host.assigned().plus(template))
  })

  with_room.min_by(name => (slack(@hosts[name], template), name[..]))
}

// The share of the host's memory that the copy would leave free, plus that of its processor units,
// in millionths. Filling the tightest host keeps the large gaps for large copies.
fn slack(host: Host, template: Template) -> Int {
  load = host.assigned().plus(template)
  (host.offer.memory - load.memory) * 1_000_000 / host.offer.memory
    + (host.offer.cpu - load.cpu) * 1_000_000 / host.offer.cpu
}
