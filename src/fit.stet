// Whether one more copy can go on one host, and what that would take.
import ./app { Template }
import ./host { Host, Process }

pub type Fit =
  | now
  | after_stops                // that have been ordered already
  | displacing(List<Process>)  // the victims
  | rejected

pub fn assess(host: Host, template: Template) -> Fit {
  if not host.is_available() { return :rejected }
  clashing = host.processes.filter(process => process.template.clashes_with(template))
  if clashing.is_empty() and host.offer.covers(host.load(_ => true).plus(template)) { return :now }
  if not clashing.any(it => it.is_staying()) and host.offer.covers(host.staying().plus(template)) {
    return :after_stops
  }

  if clashing.any(it => it.is_staying() and not is_lesser(it, template)) { return :rejected }

  // Begin with only those that can't be displaced, and then keep each other one that still fits.
  // That spares the more important, and leaves no victim that could have stayed.
  var kept = host.load(it => it.is_staying() and not is_lesser(it, template)).plus(template)
  if not host.offer.covers(kept) { return :rejected }

  var victims = List<Process>()
  lesser = host.processes.filter(it => it.is_staying() and is_lesser(it, template))
  for process in lesser.sorted_by(it => (-it.template.priority, not it.is_assigned())) {
    if not clashing.has(process) and host.offer.covers(kept.plus(process.template)) {
      kept = kept.plus(process.template)
    } else {
      victims.push(process)
    }
  }

  :displacing(victims)
}

fn is_lesser(process: Process, template: Template) -> Bool {
  process.template.priority < template.priority
}
