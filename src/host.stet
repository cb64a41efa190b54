// A host, and the processes that have been placed on it. Only this module can change those, so the
// claims here cover every route and every policy.
import json { Json }
import server/store
import ./app { Amount, Template }

pub const max_processes = 250

pub data Offer is Json { memory: Amount, cpu: Amount }

// What some processes take of a host.
pub data Load is Json { memory: Int = 0, cpu: Int = 0, processes: Int = 0 }

pub fn Load.plus(self, template: Template) -> Load {
  Load { memory: @memory + template.memory, cpu: @cpu + template.cpu, processes: @processes + 1 }
}

pub fn Offer.covers(self, load: Load) -> Bool {
  load.memory <= @memory and load.cpu <= @cpu and load.processes <= max_processes
}

// One copy of an application, on one host.
pub data Process { id: Text, template: Template }

pub type Host { pub readonly offer: Offer, pub readonly processes: List<Process> = [] }
  // A host is never assigned more than it offers.
  claim @processes.sum(process => process.template.memory) <= @offer.memory
  claim @processes.sum(process => process.template.cpu) <= @offer.cpu

pub Host is store.Row

pub fn Host.new(offer: Offer) -> Host { Host { offer } }

pub fn Host.assigned(self) -> Load {
  Load {
    memory: @processes.sum(process => process.template.memory),
    cpu: @processes.sum(process => process.template.cpu),
    processes: @processes.size,
  }
}

// Returns false, and changes nothing, if the host's processes need more than the new offer.
pub fn Host.change_offer(edit self, offer: Offer) -> Bool {
  if not offer.covers(@assigned()) { return false }
  @offer = offer
  true
}

pub fn Host.assign(edit self, take id: Text, take template: Template) {
  require @offer.covers(@assigned().plus(template))

  @processes.push(Process { id, template })
}
