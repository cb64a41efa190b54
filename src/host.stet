// A host, and the processes that have been placed on it. Only this module can change those, so the
// claims here cover every route and every policy.
import json { Json }
import server/store
import ./app { Amount, Template }
import ./ids { Ids, ProcessId }

pub const max_processes = 250

pub data Offer is Json { memory: Amount, cpu: Amount }

// What some processes take of a host.
pub data Load is Json { memory: Int = 0, cpu: Int = 0, processes: Int = 0 }

pub fn Load.plus(self, template: Template) -> Load {
  Load { memory: @memory + template.memory, cpu: @cpu + template.cpu, processes: @processes + 1 }
}

pub fn Offer.covers(self, load: Load) -> Bool {
  load.memory <= @memory and load.cpu <= @cpu and load.processes <= max_processes
}

pub type StopReason = not_needed

// An active process is meant to be running. One that's stopping still occupies its resources.
pub type Stage = active | stopping(StopReason)

// One copy of an application, on one host. `is_running` is what the host last reported.
pub data Process {
  id: ProcessId,
  template: Template,
  stage: Stage = :active,
  is_running: Bool = false,
}

pub fn Process.is_stopping(self) -> Bool { @stage is :stopping(_) }

// Whether the process is in the list, taking up just what it did.
spec fn is_held(process: Process, processes: [Process]) -> Bool {
  any other in processes {
    other.id == process.id
      and other.template.memory == process.template.memory
      and other.template.cpu == process.template.cpu
  }
}

pub type ProcessIds = List<ProcessId> where it.size <= 1_000

// What a host says when it checks in. Only `stopped` confirms a stop. A process that's just missing
// from `running` may be about to start, on an instruction that the host got earlier.
pub data Report is Json { running: ProcessIds, stopped: ProcessIds = [] }

// A host is `awaited` until its first check-in, and `lost` while it's silent.
pub type Contact = awaited | up | lost

// `unknown` is what the host last reported running without having been told to, as after the
// service's data is restored from a backup.
pub type Host {
  pub readonly offer: Offer,
  pub readonly contact: Contact = :awaited,
  pub readonly processes: List<Process> = [],
  pub readonly unknown: List<ProcessId> = [],
}
  // A host is never assigned more than it offers.
  claim @processes.sum(process => process.template.memory) <= @offer.memory
  claim @processes.sum(process => process.template.cpu) <= @offer.cpu

  // Only the host's report frees a process's resources.
  claim every pub method except [take_report] {
    every process in old @processes { is_held(process, @processes) }
  }

pub Host is store.Row
pub Host is Equal

pub fn Host.new(offer: Offer) -> Host { Host { offer } }

pub fn Host.assigned(self) -> Load {
  Load {
    memory: @processes.sum(process => process.template.memory),
    cpu: @processes.sum(process => process.template.cpu),
    processes: @processes.size,
  }
}

// Returns false, and changes nothing, if the host's processes need more than the new offer.
pub fn Host.change_offer(edit self, offer: Offer) -> Bool {
  if not offer.covers(@assigned()) { return false }
  @offer = offer
  true
}

pub fn Host.assign(edit self, take id: ProcessId, take template: Template) {
  require @offer.covers(@assigned().plus(template))

  @processes.push(Process { id, template })
}

// Nobody knows what an unknown process takes up, so nothing new may start beside one.
pub fn Host.is_available(self) -> Bool { @contact is :up and @unknown.is_empty() }

pub fn Host.stop(edit self, id: Str, take reason: StopReason) {
  at = @processes.find_where(process => process.id == id) else panic("the process is on this host")
  @processes[at].stage = :stopping(reason)
}

// The processes stay, since the host may only be cut off.
pub fn Host.lose(edit self) { @contact = :lost }

// A process that has stopped unasked keeps its place, but under a new id. So an id that a host has
// once called stopped never runs again, and it doesn't matter how late that report arrives.
pub fn Host.take_report(edit self, report: Report, edit ids: Ids) {
  claim every process in old @processes {
    report.stopped.has(process.id) or is_held(process, @processes)
  }

  @contact = :up
  @unknown = report.running.filter(id => not @processes.any(process => process.id == id))
  @processes.retain(process => not (process.is_stopping() and report.stopped.has(process.id)))
  for edit process in @processes {
    if report.stopped.has(process.id) { process.id = ids.next() }
    process.is_running = report.running.has(process.id)
  }
}

// This includes a process that has crashed, or whose host has restarted.
pub fn Host.to_start(self) -> List<Process> {
  if not @is_available() { return [] }
  @processes.filter(process => process.stage is :active and not process.is_running)
}

pub fn Host.to_stop(self) -> List<ProcessId> {
  @processes.filter(process => process.is_stopping()).map(process => copy process.id) + @unknown
}
