// A cluster for tests to drive, which plans after each event as the service does.
import ./app { Amount, App, Copies, Name, Priority }
import ./audit { Audit }
import ./host { Host, Offer, Process, Report }
import ./ids { Ids, ProcessId }
import ./model
import ./model/change { Change }
import ./planner { Cluster }

pub type Fleet {
  pub cluster: Cluster = Cluster {},
  planned: Cluster = Cluster {},
  ids: Ids = Ids("p"),
}

// Makes hosts h1, h2 and so on, each with this much memory and 100 processor units.
pub fn Fleet.new(memories: [Amount]) -> Fleet {
  var fleet = Fleet {}
  for at, memory in memories { fleet.add_host("h{at + 1}", memory) }
  fleet
}

pub fn app(copies: Copies, memory: Amount, priority: Priority = 0) -> App {
  App { command: "run", copies, memory, cpu: 1, priority }
}

pub fn beside(companion: Name, take declared: App) -> App {
  App { ..declared, share_host_with: [companion] }
}

// It also tests that knowing the last plan makes no difference to this one, that each stop is fair,
// and that the store's rules would let it be saved.
pub fn Fleet.plan(edit self, ended: Text? = none) {
  before = copy @cluster
  var from_scratch = copy @cluster, spare_ids = copy @ids
  from_scratch.plan(Cluster {}, ended, edit spare_ids)
  @cluster.plan(@planned, ended, edit @ids)
  expect @cluster == from_scratch
  model.expect_rules_of_plan(Change { before, after: @cluster, ended })
  audit = Audit(@planned, @cluster)
  expect audit.displaces_fairly()
  expect audit.stops_only_surplus()
  expect audit.replaces_outdated()
  expect audit.replaces_blocked()
  expect audit.replaces_drained()
  @planned = @cluster
}

pub fn Fleet.add_host(edit self, name: Str, memory: Amount, cpu: Amount = 100) {
  @cluster.hosts[name] = Host(Offer { memory, cpu })
  @report(name, Report { running: [] })
}

pub fn Fleet.report(edit self, name: Str, report: Report) {
  @cluster.hosts[name].take_report(report, edit @ids)
  @plan()
  @cluster.hosts[name].mark_stops_sent()
}

// Has the host report that only these applications' copies are running, and any unknown `stray`.
pub fn Fleet.run_only(edit self, name: Str, apps: [Str], stray: ProcessId? = none) {
  copies = @cluster.hosts[name].processes.filter(it => apps.has(it.template.app))
  var running = copies.map(it => copy it.id)
  if stray is some(id) { running.push(id) }
  @report(name, Report { running })
}

pub fn Fleet.declare(edit self, name: Str, take declared: App) {
  @cluster.apps[name] = declared
  @plan()
}

pub fn Fleet.lose(edit self, name: Str) {
  @cluster.hosts[name].lose()
  @plan()
}

pub fn Fleet.drain(edit self, name: Str) {
  @cluster.hosts[name].set_draining(true)
  @plan()
}

pub fn Fleet.end_drain(edit self, name: Str) {
  @cluster.hosts[name].set_draining(false)
  @plan(ended: Text(name))
}

// Has the host get its instructions, carry them out, and report that it has.
pub fn Fleet.obey(edit self, name: Str) {
  @cluster.hosts[name].mark_stops_sent()
  host = copy @cluster.hosts[name]
  active = host.processes.filter(process => process.stage is :active)
  @report(name, Report { running: active.map(process => copy process.id), stopped: host.to_stop() })
}

pub fn Fleet.all_obey(edit self) {
  for name in @cluster.hosts.keys() {
    if @cluster.hosts[name].contact is :up { @obey(name) }
  }
}

// Shows each host's processes by their applications, as in "web | -web +db". A minus marks one
// that's stopping, and a plus one that's reserved.
pub fn Fleet.layout(self) -> Text {
  @cluster.hosts.map((_, host) => host.processes.map(label).join(" ")).join(" | ")
}

fn label(process: Process) -> Text {
  match process.stage {
    :reserved => "+{process.template.app}"
    :active => "{process.template.app}"
    :stopping(_) => "-{process.template.app}"
  }
}
