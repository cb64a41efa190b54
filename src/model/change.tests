// The terms in which the rules are stated, for what one plan did.
import ../host { Process }
import ../planner { Cluster }
import ./terms { is_current, moving_copies, reachable_hosts, staying_on }

// What one plan did. `ended` is the host whose drain had just ended, if one had.
pub data Change { before: read Cluster, after: read Cluster, ended: Text? }

pub fn Change.was_staying(self, host: Str, process: Process) -> Bool {
  staying_on(@before, host).any(it => it.id == process.id)
}

pub fn Change.as_it_was(self, host: Str, process: Process) -> Process {
  copy (@before.hosts[host].process(process.id) else panic("it was staying"))
}

pub fn Change.stopped(self, host: Str) -> List<Process> {
  @after.hosts[host].processes.filter(it => it.stage is :stopping(_) and @was_staying(host, it))
}

pub fn Change.updated(self, host: Str) -> List<Process> {
  @stopped(host).filter(it => it.stage is :stopping(:outdated))
}

// The processes on any host that were stopped for the same reason as this one, and are of its
// application.
pub fn Change.stopped_alike(self, process: Process) -> List<Process> {
  reachable_hosts(@after)
    .flat_map(host => @stopped(host))
    .filter(it => it.template.app == process.template.app and it.stage == process.stage)
}

// The processes that were staying before it, and still are.
pub fn Change.undisturbed(self, host: Str) -> List<Process> {
  staying_on(@after, host).filter(it => @was_staying(host, it))
}

// The new copies, and those whose stops were called off.
pub fn Change.arrivals(self, host: Str) -> List<Process> {
  staying_on(@after, host).filter(it => not @was_staying(host, it))
}

pub fn Change.priority(self, app: Str) -> Int { @after.apps[app].priority }

// Whether it's still wanted, and needs that companion, directly or through others.
pub fn Change.depends(self, follower: Str, companion: Str) -> Bool {
  app = @after.apps.get(follower) else return false
  app.copies > 0 and app.share_host_with.any(it => it == companion or @depends(it, companion))
}

pub fn Change.is_updating(self, app: Str) -> Bool {
  @before.hosts.any((_, host) => {
    host.processes.any(it => it.template.app == app and not is_current(@after, it))
  })
}

// All that made up this one's copy when the plan began, with any replacement first.
pub fn Change.processes_of(self, process: Process) -> List<Process> {
  for moving in moving_copies(@before, process.template.app) {
    all = if moving.replacement is some(it) { [it] + moving.leaving } else { copy moving.leaving }
    if all.any(it => it.id == process.id) { return all }
  }

  [process]
}

// A surplus copy's stop is called off if a replacement would only start again in its place.
pub fn Change.has_become_replacement(self, process: Process) -> Bool {
  process.move is not none
    and moving_copies(@after, process.template.app).any(it => it.replacement == process)
    and not moving_copies(@before, process.template.app)
      .any(it => it.replacement?.id == process.id and it.leaving[0].move == process.move)
}
