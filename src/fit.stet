// Whether one more copy can go on one host, and what that would take.
import json { Json }
import ./app { Name, Template }
import ./host { Host, Load, Offer, Process, max_processes }
import ./ids { ProcessId }

pub type Fit =
  | now
  | after_stops                // that have been ordered already
  | displacing(List<Process>)  // the victims
  | rejected(List<Reason>)

// Why a copy isn't starting on a host. The last three are for a copy that has a reservation.
pub type Reason =
  | host_awaited
  | host_lost
  | unknown_processes
  | missing_companions(Apps)
  | avoided(Apps)  // and not to be displaced
  | not_enough_memory(Shortfall)
  | not_enough_cpu(Shortfall)
  | too_many_processes(Shortfall)
  | awaiting_stops(Stops)
  | would_displace
  | needed_where_reserved

pub Reason is Json { tag = :member("reason") }

pub data Apps { apps: List<Name> }
pub data Stops { processes: List<ProcessId> }

// `obtainable` is what the copy would have after all the stops, and displacing all that it may.
pub data Shortfall { needed: Int, obtainable: Int }

pub fn assess(host: Host, template: Template) -> Fit {
  match host.contact {
    :awaited => return :rejected([:host_awaited])
    :lost => return :rejected([:host_lost])
    :up => if not host.is_available() { return :rejected([:unknown_processes]) }
  }

  staying = host.processes.filter(process => process.is_staying())
  missing = template.companions.filter(name => not staying.any(it => it.template.app == name))
  if not missing.is_empty() {
    return :rejected([:missing_companions(Apps { apps: missing })])
  }

  if can_start_now(host, template) { return :now }

  // Begin with only those that can't be displaced.
  var kept = Kept(staying, template)
  for at, process in staying {
    if process.template.priority >= template.priority { kept.add(kept.with_companions(at)) }
  }

  reasons = kept.obstacles(host.offer)
  if not reasons.is_empty() { return :rejected(reasons) }

  // Then keep each other one that still fits. That spares the more important, and leaves no victim
  // that could have stayed. It's repeated since keeping a small copy of a companion can make way
  // for a follower that didn't fit with a large one.
  order = most_important_first(staying)
  loop {
    count = kept.load.processes
    for at in order {
      group = kept.with_companions(at)
      if host.offer.covers(kept.load_with(group)) and not kept.clashes(group) { kept.add(group) }
    }

    if kept.load.processes == count { break }
  }

  victims = kept.others()
  if victims.is_empty() { :after_stops } else { :displacing(victims) }
}

// A quick test for the commonest reason that `assess` rejects a host.
pub fn is_plainly_full(host: Host, template: Template) -> Bool {
  kept = host.load(it => it.is_staying() and it.template.priority >= template.priority)
  not host.offer.covers(kept.plus(template))
}

// If nothing is stopping, then whatever is reserved is about to start too.
fn can_start_now(host: Host, template: Template) -> Bool {
  host.offer.covers(host.load(_ => true).plus(template))
    and not host.processes.any(it => it.template.clashes_with(template))
    and (host.processes.all(it => it.is_staying())
      or template.companions.all(name => host.has_active(name)))
}

fn most_important_first(processes: [Process]) -> List<Int> {
  List
    .filled_by(processes.size, at => at)
    .sorted_by(at => (-processes[at].template.priority, not processes[at].is_assigned()))
}

// Which of a host's processes would stay beside a newcomer. Whatever is kept, its companions are.
type Kept {
  processes: [Process],
  newcomer: read Template,
  is_kept: List<Bool>,
  apps: Set<Str>,  // of the kept processes and the newcomer
  load: Load,      // likewise
}

fn Kept.new(processes: [Process], newcomer: Template) -> Kept {
  var kept = Kept {
    processes,
    newcomer,
    is_kept: List.filled(processes.size, false),
    apps: Set.of([newcomer.app[..]]),
    load: Load {}.plus(newcomer),
  }

  kept.add(kept.companions_of(newcomer))
  kept
}

// The positions that keeping this one would add.
fn Kept.with_companions(self, at: Int) -> List<Int> {
  if @is_kept[at] { [] } else { @companions_of(@processes[at].template) + [at] }
}

// The oldest copy of each companion that isn't kept yet, and of theirs in turn.
fn Kept.companions_of(self, template: Template) -> List<Int> {
  var found = List<Int>(), pending = template.companions.map(name => name[..])
  while pending.pop() is some(name) {
    if @apps.has(name) { continue }
    at = @processes.find_where(it => it.template.app == name) else panic("a companion is there")
    if found.has(at) { continue }
    found.push(at)
    for companion in @processes[at].template.companions { pending.push(companion) }
  }

  found
}

fn Kept.load_with(self, group: [Int]) -> Load {
  var load = @load
  for at in group { load = load.plus(@processes[at].template) }
  load
}

fn Kept.clashes(self, group: [Int]) -> Bool {
  group.any(at => @processes[at].template.clashes_with(@newcomer))
}

fn Kept.add(edit self, group: [Int]) {
  @load = @load_with(group)
  for at in group {
    @is_kept[at] = true
    @apps.add(@processes[at].template.app)
  }
}

// Why the newcomer can't join those that are kept.
fn Kept.obstacles(self, offer: Offer) -> List<Reason> {
  var reasons = List<Reason>(), avoided = List<Name>()
  for at, process in @processes {
    if @is_kept[at] and process.template.clashes_with(@newcomer) {
      avoided.push_unique(process.template.app)
    }
  }

  if not avoided.is_empty() { reasons.push(:avoided(Apps { apps: avoided })) }
  if shortfall(@newcomer.memory, @load.memory, offer.memory) is some(found) {
    reasons.push(:not_enough_memory(found))
  }

  if shortfall(@newcomer.cpu, @load.cpu, offer.cpu) is some(found) {
    reasons.push(:not_enough_cpu(found))
  }

  if shortfall(1, @load.processes, max_processes) is some(found) {
    reasons.push(:too_many_processes(found))
  }

  reasons
}

// `total` includes what's `needed`.
fn shortfall(needed: Int, total: Int, offered: Int) -> Shortfall? {
  if total <= offered { none } else { Shortfall { needed, obtainable: offered - (total - needed) } }
}

fn Kept.others(self) -> List<Process> {
  var others = List<Process>()
  for at, process in @processes {
    if not @is_kept[at] { others.push(process) }
  }

  others
}
