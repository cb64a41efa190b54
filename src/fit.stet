// Whether one more copy can go on one host, with any companions that it brings, and what that would
// take.
import json { Json }
import ./app { Name, Template }
import ./host { Host, Load, Offer, Process, max_processes }
import ./ids { ProcessId }
import ./mixes

pub type Fit =
  | now
  | after_stops                // that have been ordered already
  | displacing(List<Process>)  // the victims
  | rejected(List<Reason>)

// Why a copy isn't starting on a host. The four from `awaiting_stops` are for a copy that has a
// reservation, the next three for an update, and the last for a drain.
pub type Reason =
  | host_awaited
  | host_lost
  | host_draining
  | unknown_processes
  | missing_companions(Apps)
  | avoided(Apps)  // and not to be displaced
  | not_enough_memory(Shortfall)
  | not_enough_cpu(Shortfall)
  | too_many_processes(Shortfall)
  | awaiting_stops(Stops)
  | would_displace
  | needed_where_reserved
  | reserved_elsewhere
  | updated_on_own_host
  | held_back
  | awaiting_replacement
  | moves_with_followers

pub Reason is Json { tag = :member("reason") }

pub data Apps { apps: List<Name> }
pub data Stops { processes: List<ProcessId> }

// `obtainable` is what the copy would have after all the stops, and displacing all that it may.
pub data Shortfall { needed: Int, obtainable: Int }

// Those that are `brought` mustn't clash with the copy or each other. Their priorities don't count.
pub fn assess(host: Host, template: Template, brought: [Frozen<Template>] = []) -> Fit {
  if host.is_draining { return :rejected([:host_draining]) }
  assess_among(host, template, process => process.template.priority < template.priority, brought)
}

// Its victims are chosen among the processes that `may_go`. It overlooks a drain, since it's also
// asked whether a process that's already there can stay.
pub fn assess_among(
  host: Host,
  template: Template,
  may_go: fn(Process) -> Bool,
  brought: [Frozen<Template>] = [],
) -> Fit {
  match host.contact {
    :awaited => return :rejected([:host_awaited])
    :lost => return :rejected([:host_lost])
    :up => if not host.is_available() { return :rejected([:unknown_processes]) }
  }

  staying = host.processes.filter(process => process.is_staying())
  group = Group { follower: template, brought }
  relied_on = group.relied_on()
  missing = relied_on.filter(name => not staying.any(it => it.template.app == name))
  if not missing.is_empty() {
    return :rejected([:missing_companions(Apps { apps: missing })])
  }

  if can_start_now(host, group) { return :now }

  // Begin with only those that can't be displaced, and their companions.
  var kept = Kept(staying, group, host.offer), needed = relied_on.map(name => name[..])
  for at, process in staying {
    if may_go(process) { continue }
    kept.add([at])
    for name in process.template.companions { needed.push(name) }
  }

  companions = kept.oldest_copies(needed)
  reasons = kept.obstacles(companions)
  if not reasons.is_empty() { return :rejected(reasons) }
  kept.add(kept.fitting(companions, kept.load) else panic("some copies fit, if nothing is short"))

  // Then keep each other one that still fits. That spares the more important, and leaves no victim
  // that could have stayed.
  for at in most_important_first(staying) { kept.add_if_it_fits(at) }

  victims = kept.others()
  if victims.is_empty() { :after_stops } else { :displacing(victims) }
}

// A quick test for the commonest reason that `assess` rejects a host.
pub fn is_plainly_full(host: Host, template: Template, brought: [Frozen<Template>] = []) -> Bool {
  kept = host.load(it => it.is_staying() and it.template.priority >= template.priority)
  not host.offer.covers(Group { follower: template, brought }.on_top_of(kept))
}

// A new copy, and the companions that come with it.
data Group { follower: read Template, brought: [Frozen<Template>] }

fn Group.on_top_of(self, base: Load) -> Load {
  var load = base.plus(@follower)
  for companion in @brought { load = load.plus(companion) }
  load
}

fn Group.clashes_with(self, other: Template) -> Bool {
  other.clashes_with(@follower) or @brought.any(it => other.clashes_with(it))
}

// The companions that have to be on the host already.
fn Group.relied_on(self) -> List<Name> {
  if @brought.is_empty() { return copy @follower.companions }
  apps = Set.of(@brought.map(it => it.app[..]))
  var names = List<Name>()
  for name in @follower.companions + @brought.flat_map(it => copy it.companions) {
    if not apps.has(name) { names.push_unique(name) }
  }

  names
}

// If nothing is stopping, then whatever is reserved is about to start too.
fn can_start_now(host: Host, group: Group) -> Bool {
  host.offer.covers(group.on_top_of(host.load(_ => true)))
    and not host.processes.any(it => group.clashes_with(it.template))
    and (host.processes.all(it => it.is_staying())
      or group.relied_on().all(name => host.has_ready(name)))
}

fn most_important_first(processes: [Process]) -> List<Int> {
  List
    .filled_by(processes.size, at => at)
    .sorted_by(at => (-processes[at].template.priority, not processes[at].is_assigned()))
}

// Which of a host's processes would stay beside the newcomers.
type Kept {
  processes: [Process],
  newcomers: Group,
  offer: Offer,
  is_kept: List<Bool>,
  apps: Set<Str>,  // of the kept processes and the newcomers
  load: Load,      // likewise
}

fn Kept.new(processes: [Process], newcomers: Group, offer: Offer) -> Kept {
  Kept {
    processes,
    newcomers,
    offer,
    is_kept: List.filled(processes.size, false),
    apps: Set.of(newcomers.brought.map(it => it.app[..]) + [newcomers.follower.app[..]]),
    load: newcomers.on_top_of(Load {}),
  }
}

// The oldest copy of each of these applications that has none kept, and of their companions in
// turn.
fn Kept.oldest_copies(self, apps: [Str]) -> List<Int> {
  var found = List<Int>(), pending = copy apps
  while pending.pop() is some(name) {
    if @apps.has(name) { continue }
    at = @processes.find_where(it => it.template.app == name) else panic("a companion is there")
    if found.has(at) { continue }
    found.push(at)
    for companion in @processes[at].template.companions { pending.push(companion) }
  }

  found
}

// Returns these companions if they fit on top of the load, or else other copies of them that do.
fn Kept.fitting(self, companions: [Int], base: Load) -> List<Int>? {
  if not @offer.covers(base) { return none }
  if @offer.covers(@load_with(companions, base)) { return copy companions }
  mixes.lightest(@processes, companions, base)
    .first_where(mix => @offer.covers(mix.load))?.positions
}

fn Kept.load_with(self, group: [Int], base: Load) -> Load {
  var load = base
  for at in group { load = load.plus(@processes[at].template) }
  load
}

fn Kept.clashes(self, at: Int) -> Bool { @newcomers.clashes_with(@processes[at].template) }

fn Kept.add(edit self, group: [Int]) {
  @load = @load_with(group, @load)
  for at in group {
    @is_kept[at] = true
    @apps.add(@processes[at].template.app)
  }
}

// Whatever is kept, its companions are.
fn Kept.add_if_it_fits(edit self, at: Int) {
  if @is_kept[at] or @clashes(at) { return }
  template = @processes[at].template
  companions = @oldest_copies(template.companions.map(name => name[..]))
  if companions.any(companion => @clashes(companion)) { return }
  if @fitting(companions, @load.plus(template)) is some(group) { @add(group + [at]) }
}

// Why the follower can't join those that are kept, and a copy of each of these companions.
fn Kept.obstacles(self, companions: [Int]) -> List<Reason> {
  var reasons = List<Reason>(), avoided = List<Name>()
  for at, process in @processes {
    if (@is_kept[at] or companions.has(at)) and @clashes(at) {
      avoided.push_unique(process.template.app)
    }
  }

  if not avoided.is_empty() { reasons.push(:avoided(Apps { apps: avoided })) }

  // If it could have enough of either resource, then each is counted as if it had the other.
  loads = mixes.lightest(@processes, companions, @load).map(mix => mix.load)
  (memory, cpu) = match (
    loads.first_where(load => load.cpu <= @offer.cpu),
    loads.last_where(load => load.memory <= @offer.memory),
  ) {
    (some(with_cpu), some(with_memory)) => (with_cpu.memory, with_memory.cpu)
    else => (loads[0].memory, loads[loads.size - 1].cpu)
  }

  if shortfall(@newcomers.follower.memory, memory, @offer.memory) is some(found) {
    reasons.push(:not_enough_memory(found))
  }

  if shortfall(@newcomers.follower.cpu, cpu, @offer.cpu) is some(found) {
    reasons.push(:not_enough_cpu(found))
  }

  if shortfall(1, loads[0].processes, max_processes) is some(found) {
    reasons.push(:too_many_processes(found))
  }

  reasons
}

// `total` includes what's `needed`.
fn shortfall(needed: Int, total: Int, offered: Int) -> Shortfall? {
  if total <= offered { none } else { Shortfall { needed, obtainable: offered - (total - needed) } }
}

fn Kept.others(self) -> List<Process> {
  var others = List<Process>()
  for at, process in @processes {
    if not @is_kept[at] { others.push(process) }
  }

  others
}
