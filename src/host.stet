// A host, and the processes that have been placed on it. Only this module can change those, so the
// claims here cover every route and every policy.
import json { Json }
import server/store
import ./app { Amount, Template }

pub const max_processes = 250

pub data Offer is Json { memory: Amount, cpu: Amount }

// What some processes take of a host.
pub data Load is Json { memory: Int = 0, cpu: Int = 0, processes: Int = 0 }

pub fn Load.plus(self, template: Template) -> Load {
  Load { memory: @memory + template.memory, cpu: @cpu + template.cpu, processes: @processes + 1 }
}

pub fn Offer.covers(self, load: Load) -> Bool {
  load.memory <= @memory and load.cpu <= @cpu and load.processes <= max_processes
}

// One copy of an application, on one host. `is_running` is what the host last reported.
pub data Process { id: Text, template: Template, is_running: Bool = false }

pub type ProcessId = Text where 1 <= it.size <= 64
pub type ProcessIds = List<ProcessId> where it.size <= 1_000

// What a host says when it checks in.
pub data Report is Json { running: ProcessIds }

// A host is `awaited` until its first check-in.
pub type Contact = awaited | up

// `unknown` is what the host last reported running without having been told to, as after the
// service's data is restored from a backup.
pub type Host {
  pub readonly offer: Offer,
  pub readonly contact: Contact = :awaited,
  pub readonly processes: List<Process> = [],
  pub readonly unknown: List<Text> = [],
}
  // A host is never assigned more than it offers.
  claim @processes.sum(process => process.template.memory) <= @offer.memory
  claim @processes.sum(process => process.template.cpu) <= @offer.cpu

pub Host is store.Row
pub Host is Equal

pub fn Host.new(offer: Offer) -> Host { Host { offer } }

pub fn Host.assigned(self) -> Load {
  Load {
    memory: @processes.sum(process => process.template.memory),
    cpu: @processes.sum(process => process.template.cpu),
    processes: @processes.size,
  }
}

// Returns false, and changes nothing, if the host's processes need more than the new offer.
pub fn Host.change_offer(edit self, offer: Offer) -> Bool {
  if not offer.covers(@assigned()) { return false }
  @offer = offer
  true
}

pub fn Host.assign(edit self, take id: Text, take template: Template) {
  require @offer.covers(@assigned().plus(template))

  @processes.push(Process { id, template })
}

// Nobody knows what an unknown process takes up, so nothing new may start beside one.
pub fn Host.is_available(self) -> Bool { @contact is :up and @unknown.is_empty() }

pub fn Host.take_report(edit self, report: Report) {
  running = Set.of(report.running.map(id => id[..]))
  known = Set.of(@processes.map(process => copy process.id))
  @contact = :up
  @unknown = running.keys().filter(id => not known.has(id)).map(id => Text(id)).sorted()
  for edit process in @processes { process.is_running = running.has(process.id) }
}

// This includes a process that has crashed, or whose host has restarted.
pub fn Host.to_start(self) -> List<Process> {
  if not @is_available() { return [] }
  @processes.filter(process => not process.is_running)
}

pub fn Host.to_stop(self) -> List<Text> { @unknown }
