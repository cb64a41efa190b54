// How processes are shown to developers and operators.
import json { Json }
import ./app { App }
import ./host { Host, Process }
import ./moves

// A process is `starting` until its host reports it running, and `lost` while its host is. One that
// can't start until some other has stopped is shown as `reserved`.
pub type Status = reserved | starting | running | stopping | lost

pub fn status(host: Host, process: Process) -> Status {
  match process.stage {
    :reserved => :reserved
    :stopping(_) => :stopping
    :active if host.contact is :lost => :lost
    :active if host.is_blocked(process) => :reserved
    :active => if process.is_running { :running } else { :starting }
  }
}

pub data ProcessView is Json {
  id: Text,
  app: Text,
  host: Text,
  status: Status,
  memory: Int,
  cpu: Int,
  priority: Int,
  stop_reason: Text?,
  displaced_by: Text?,
}

pub fn process_view(name: Str, host: Host, process: Process) -> ProcessView {
  (stop_reason, displaced_by): (Text?, Text?) = match process.stage {
    :reserved | :active => (none, none)
    :stopping(:not_needed) => ("not_needed", none)
    :stopping(:outdated) => ("outdated", none)
    :stopping(:avoiding) => ("avoiding", none)
    :stopping(:companion_gone) => ("companion_gone", none)
    :stopping(:host_blocked) => ("host_blocked", none)
    :stopping(:drained) => ("drained", none)
    :stopping(:displaced(by)) => ("displaced", by)
  }

  ProcessView {
    id: process.id,
    app: process.template.app,
    host: name,
    status: status(host, process),
    memory: process.template.memory,
    cpu: process.template.cpu,
    priority: process.template.priority,
    stop_reason,
    displaced_by,
  }
}

// Where an application's copies stand. The first three add up to the number that's declared, and
// `outdated` is how many of those that are assigned have an earlier command or size.
pub data Counts is Json { running: Int = 0, starting: Int = 0, waiting: Int, outdated: Int = 0 }

pub fn counts_by_app(apps: Map<Text, App>, hosts: Map<Text, Host>) -> Map<Text, Counts> {
  var all = Map<Text, Counts>()
  for name, app in apps { all[name] = Counts { waiting: app.copies } }
  uncounted = moves.uncounted(moves.under_way(hosts))
  for _, host in hosts {
    for process in host.processes {
      if process.stage is not :active or host.contact is :lost or uncounted.has(process.id) {
        continue
      }

      edit counts = all[process.template.app]
      if process.template.is_outdated(apps[process.template.app]) { counts.outdated += 1 }
      if host.is_blocked(process) { continue }
      if process.is_running { counts.running += 1 } else { counts.starting += 1 }
      counts.waiting -= 1
    }
  }

  all
}
