// A host, and the processes that have been placed on it. Only this module can change those, so the
// claims here cover every route and every policy.
import json { Json }
import server/store
import ./app { Amount, App, Template }
import ./ids { Ids, MoveId, ProcessId }
import ./neighbors
import ./queue { Queue }

pub const max_processes = 250

pub data Offer is Json { memory: Amount, cpu: Amount }

// What some processes take of a host.
pub data Load is Json { memory: Int = 0, cpu: Int = 0, processes: Int = 0 }

pub fn Load.plus(self, template: Template) -> Load {
  Load { memory: @memory + template.memory, cpu: @cpu + template.cpu, processes: @processes + 1 }
}

pub fn Load.plus_all(self, others: [Process]) -> Load {
  Load {
    memory: @memory + others.sum(it => it.template.memory),
    cpu: @cpu + others.sum(it => it.template.cpu),
    processes: @processes + others.size,
  }
}

pub fn Offer.covers(self, load: Load) -> Bool {
  load.memory <= @memory and load.cpu <= @cpu and load.processes <= max_processes
}

pub type StopReason =
  | not_needed
  | outdated
  | displaced(by: Text)
  | avoiding
  | companion_gone
  | host_blocked
  | drained

// A reserved process has been promised room, but the host isn't told of it until that room is free.
// An active one is meant to be running, and one that's stopping still occupies its resources.
pub type Stage = reserved | active | stopping(StopReason)

// One copy of an application, on one host. `is_running` is what the host last reported.
pub data Process {
  id: ProcessId,
  template: Frozen<Template>,
  stage: Stage,
  is_running: Bool = false,
  is_stop_sent: Bool = false,
  move: MoveId? = none,
}

// Whether it may be using the host now.
pub fn Process.is_assigned(self) -> Bool { @stage is not :reserved }

// Whether it will be using the host once all the stops are confirmed.
pub fn Process.is_staying(self) -> Bool { @stage is not :stopping(_) }

// Whether it's to be stopped, but the host hasn't been told yet.
pub fn Process.may_resume(self) -> Bool { not @is_staying() and not @is_stop_sent }

// Whether the process is assigned in this list, and takes up just what it did.
spec fn is_held(process: Process, processes: [Process]) -> Bool {
  any other in processes {
    other.id == process.id
      and other.stage is not :reserved
      and other.template.memory == process.template.memory
      and other.template.cpu == process.template.cpu
  }
}

pub spec fn still_holds(before: Host, after: Host) -> Bool {
  every process in before.processes {
    process.stage is :reserved or is_held(process, after.processes)
  }
}

pub type ProcessIds = List<ProcessId> where it.size <= 1_000

// What a host says when it checks in. Only `stopped` confirms a stop. A process that's just missing
// from `running` may be about to start, on an instruction that the host got earlier.
pub data Report is Json { running: ProcessIds, stopped: ProcessIds = [] }

// A host is `awaited` until its first check-in, and `lost` while it's silent.
pub type Contact = awaited | up | lost

// How far a host's drain has got.
pub type Drain = draining | drained

// `unknown` is what the host last reported running without having been told to, as after the
// service's data is restored from a backup. `given_up` names an application once for each copy
// that its update was waiting for, and that has had no place since this host's drain cost it one.
pub type Host {
  pub readonly offer: Offer,
  pub readonly contact: Contact = :awaited,
  pub readonly processes: List<Process> = [],
  pub readonly unknown: List<ProcessId> = [],
  pub readonly is_draining: Bool = false,
  pub readonly given_up: List<Text> = [],
}
  // A host is never assigned more than it offers, counting the processes that are stopping.
  claim @processes.sum(it => if it.stage is :reserved { 0 } else { it.template.memory })
    <= @offer.memory
  claim @processes.sum(it => if it.stage is :reserved { 0 } else { it.template.cpu }) <= @offer.cpu

  // No room is promised twice, so each reserved process fits once the stops are confirmed.
  claim @processes.sum(it => if it.stage is :stopping(_) { 0 } else { it.template.memory })
    <= @offer.memory
  claim @processes.sum(it => if it.stage is :stopping(_) { 0 } else { it.template.cpu })
    <= @offer.cpu

  // Only the host's report frees a process's resources.
  claim every pub method except [take_report] {
    every process in old @processes { process.stage is :reserved or is_held(process, @processes) }
  }

  // Nothing is displaced except to reserve room for another process.
  claim every pub method except [reserve] {
    every process in @processes {
      process.stage is not :stopping(:displaced(_))
        or (old @processes).any(it => it.id == process.id and it.stage == process.stage)
    }
  }

  // A check-in, a lost host, a new offer or new rules never stop a process by themselves.
  claim every pub method except [reserve, stop] {
    every process in @processes {
      process.stage is not :stopping(_)
        or (old @processes).any(it => it.id == process.id and it.stage == process.stage)
    }
  }

  // A draining host gets no new process. A report only gives new ids to those that have died.
  claim every pub method except [take_report] {
    not (old @is_draining)
      or (every process in @processes { (old @processes).any(it => it.id == process.id) })
  }

pub Host is store.Row
pub Host is Equal

pub fn Host.new(offer: Offer) -> Host { Host { offer } }

pub inline fn Host.load(self, counts: pure fn(Process) -> Bool) -> Load {
  Load {
    memory: @processes.sum(it => if counts(it) { it.template.memory } else { 0 }),
    cpu: @processes.sum(it => if counts(it) { it.template.cpu } else { 0 }),
    processes: @processes.count(counts),
  }
}

pub fn Host.assigned(self) -> Load { @load(process => process.is_assigned()) }

pub fn Host.staying(self) -> Load { @load(process => process.is_staying()) }

// Returns false, and changes nothing, if the host's processes need more than the new offer.
pub fn Host.change_offer(edit self, offer: Offer) -> Bool {
  if not offer.covers(@assigned()) or not offer.covers(@staying()) { return false }
  @offer = offer
  true
}

pub fn Host.set_draining(edit self, is_draining: Bool) { @is_draining = is_draining }

pub fn Host.drain(self) -> Drain? {
  // It's shown as drained just when it's draining and has nothing on it, of any kind.
  claim (result == :drained) == (@is_draining and @processes.size + @unknown.size == 0)

  if not @is_draining { return none }
  if @processes.is_empty() and @unknown.is_empty() { :drained } else { :draining }
}

pub fn Host.set_move(edit self, id: Str, take move: MoveId?) {
  at = @position_of(id)
  @processes[at].move = move
}

pub fn Host.add_given_up(edit self, app: Str) { @given_up.push(app) }

// Forgets all but so many of the application's.
pub fn Host.keep_given_up(edit self, app: Str, most: Int) {
  var seen = 0
  @given_up.retain(it => {
    if it == app { seen += 1 }
    it != app or seen <= most
  })
}

// Promises room to a new process and the companions that it has `brought`, and displaces the
// victims to make it. It all happens here, in one step. A victim may be stopping already, for a
// reservation that this one takes.
pub fn Host.reserve(
  edit self,
  take id: ProcessId,
  take template: Frozen<Template>,
  victims: [ProcessId] = [],
  brought: [Process] = [],
) {
  require not @is_draining
  require brought.all(it => it.stage is :reserved)
  require @processes.all(it => not victims.has(it.id) or it.template.priority < template.priority)
  require @offer.covers(
    @load(it => it.is_staying() and not victims.has(it.id)).plus_all(brought).plus(template)
  )

  // Every process that's at least as important is left just as it was.
  claim every process in old @processes {
    process.template.priority < (old template).priority or @processes.has(process)
  }

  // Whatever it displaces is less important, and is marked as displaced by this application.
  claim every process in @processes {
    if process.stage is :stopping(_) and not (old @processes).has(process) {
      process.stage == :stopping(:displaced(by: (old template).app))
        and process.template.priority < (old template).priority
    }
  }

  // The whole group has a place, so by the type's claims it has room.
  claim every companion in brought { @processes.has(companion) }
  claim @processes.last() is some(new) and new.template == old template and new.stage is :reserved

  @processes = @processes.filter(it => it.is_assigned() or not victims.has(it.id)).map(process => {
    if victims.has(process.id) {
      Process { ..process, stage: :stopping(:displaced(by: template.app)) }
    } else {
      process
    }
  })

  @processes.extend(brought)
  @processes.push(Process { id, template, stage: :reserved })
}

// Assigns each reserved process whose room is free.
pub fn Host.start_reserved(edit self) {
  if not @is_available() { return }

  queue = Queue(@processes)

  // One start may be what another was waiting for, if it's a companion.
  loop {
    var has_started_any = false
    for at in 0..@processes.size {
      process = @processes[at]
      is_ready = process.stage is :reserved
        and @has_room_for(process, queue)
        and not @has_clash(process)
        and process.template.companions.all(name => @has_ready(name))
      if is_ready {
        @processes[at].stage = :active
        has_started_any = true
      }
    }

    if not has_started_any { return }
  }
}

// A process can't take free room that a more important one is waiting to have more of.
fn Host.has_room_for(self, process: Process, queue: Queue) -> Bool {
  ahead = @load(it => it.is_assigned() or queue.is_ahead(it, process))
  @offer.covers(ahead.plus(process.template))
}

// An avoided process counts until it has stopped.
fn Host.has_clash(self, process: Process) -> Bool {
  claim result == not is_clear_of(process, @processes)

  @processes.any(
    it => it.is_assigned() and it.template.clashes_with(process.template) and it.id != process.id
  )
}

// Whether a copy is running, or the host is told to start one.
pub fn Host.has_ready(self, app: Str) -> Bool {
  @processes.any(it => it.stage is :active and it.template.app == app and not @is_blocked(it))
}

pub fn Host.has_staying(self, app: Str) -> Bool {
  @processes.any(process => process.is_staying() and process.template.app == app)
}

// Gives each process its application's latest priority and neighbors, which need no restart.
pub fn Host.update_rules(edit self, apps: Map<Text, App>) {
  claim every process in @processes {
    if apps.get(process.template.app) is some(app) {
      process.template.priority == app.priority
        and process.template.avoid == app.avoid
        and process.template.companions == app.share_host_with
    }
  }

  for edit process in @processes {
    app = apps.get(process.template.app) else continue
    Template { priority, avoid, companions, .. } = process.template
    if priority == app.priority and avoid == app.avoid and companions == app.share_host_with {
      continue
    }

    process.template = Frozen.of(Template {
      ..process.template.value,
      priority: app.priority,
      avoid: app.avoid,
      companions: app.share_host_with,
    })
  }
}

// Nobody knows what an unknown process takes up, so nothing new may start beside one.
pub fn Host.is_available(self) -> Bool { @contact is :up and @unknown.is_empty() }

// Whether the process has been assigned, but can't start until some other one has stopped.
pub fn Host.is_blocked(self, process: Process) -> Bool {
  process.stage is :active and @would_block(process)
}

// The same, whether or not the process is to be stopped itself.
pub fn Host.would_block(self, process: Process) -> Bool {
  @contact is :up and not process.is_running and (not @unknown.is_empty() or @awaits_stop(process))
}

// It does if an avoided neighbor is stopping, or if a companion is only reserved, or isn't running
// and awaits one itself. A reservation is about to start if nothing is stopping.
fn Host.awaits_stop(self, process: Process) -> Bool {
  stopping = @processes.filter(it => not it.is_staying() and it.id != process.id)
  if stopping.is_empty() { return false }
  var pending: List<Frozen<Template>> = [process.template], seen = Set<Text>()
  while pending.pop() is some(next) {
    if stopping.any(it => it.template.clashes_with(next)) { return true }
    for name in next.companions {
      if not seen.add(name) { continue }
      copies = @processes.filter(it => it.stage is :active and it.template.app == name)
      if copies.is_empty() { return true }
      if not copies.any(it => it.is_running) { pending.push(copies[0].template) }
    }
  }

  false
}

// Whether the process has its place here, but has to wait for it.
pub fn Host.keeps_waiting(self, process: Process) -> Bool {
  not process.is_assigned() or @is_blocked(process)
}

pub fn Host.process(self, id: Str) -> read Process? { @processes.first_where(it => it.id == id) }

pub fn Host.position_of(self, id: Str) -> Size {
  @processes.find_where(process => process.id == id) else panic("the process is on this host")
}

// A process that was only reserved is forgotten at once.
pub fn Host.stop(edit self, id: Str, take reason: StopReason) {
  at = @position_of(id)
  if not @may_stop(@processes[at], reason) { panic("a process is stopped only for a true reason") }
  match @processes[at].stage {
    :reserved => { _ = @processes.remove(at) }
    :active => @processes[at].stage = :stopping(reason)
    :stopping(_) => panic("a process is stopped once")
  }
}

// src/audit.stet judges what depends on the declarations and the other hosts. Which of a
// companion's copies stays is up to the planner, so this only asks that one does.
fn Host.may_stop(self, process: Process, reason: StopReason) -> Bool {
  Template { avoid, companions, .. } = process.template
  match reason {
    :not_needed => true
    :outdated => not @is_draining
    :drained => @is_draining and not neighbors.is_only_copy_of_companion(self, process)
    :displaced(_) => false
    :host_blocked => @is_blocked(process) and not neighbors.is_only_copy_of_companion(self, process)
    :avoiding =>
      @processes.any(it => it.is_staying() and it.id != process.id and avoid.has(it.template.app))
    :companion_gone =>
      companions.any(name => not @processes.any(it => it.is_staying() and it.template.app == name))
  }
}

// Calls off a stop.
pub fn Host.resume(edit self, id: Str) {
  at = @position_of(id)
  process = @processes[at]
  if not process.may_resume() or not @offer.covers(@staying().plus(process.template)) {
    panic("a stop is called off only if it's unsent, and the room is still there")
  }

  @processes[at].stage = :active
}

// Call this in the change that sends the host its instructions.
pub fn Host.mark_stops_sent(edit self) {
  claim still_holds(old self, self)

  for edit process in @processes { process.is_stop_sent = not process.is_staying() }
}

// The assigned processes stay, since the host may only be cut off.
pub fn Host.lose(edit self) {
  @contact = :lost
  @processes.retain(process => process.is_assigned())
}

// A process that has stopped unasked keeps its place, but under a new id. So an id that a host has
// once called stopped never runs again, and it doesn't matter how late that report arrives.
pub fn Host.take_report(edit self, report: Report, edit ids: Ids) {
  claim every process in old @processes {
    process.stage is :reserved or report.stopped.has(process.id) or is_held(process, @processes)
  }

  // A report adds no process.
  claim @processes.size <= (old @processes).size

  // A stop that's confirmed does free them.
  claim every process in @processes {
    process.stage is not :stopping(_) or not report.stopped.has(process.id)
  }

  @contact = :up
  @unknown = report.running.filter(id => not @processes.any(it => it.id == id and it.is_assigned()))
  @processes.retain(process => process.is_staying() or not report.stopped.has(process.id))
  for edit process in @processes {
    if report.stopped.has(process.id) { process.id = ids.next() }
    process.is_running = process.is_assigned() and report.running.has(process.id)
  }
}

// This includes a process that has crashed, or whose host has restarted. Each one's companions are
// running already, or come before it.
pub fn Host.to_start(self) -> List<Process> {
  // A host is only told to start what has been assigned room.
  claim every start in result { start.stage is :active and @processes.has(start) }

  // It's never told to start one beside an avoided process, even if that's stopping.
  claim every start in result { is_clear_of(start, @processes) }

  // Each companion is running there, or is started by the same reply.
  claim every start in result {
    every companion in start.template.companions {
      result.any(it => it.template.app == companion)
        or @processes.any(
          it => it.stage is :active and it.is_running and it.template.app == companion
        )
    }
  }

  // None is left out that needs no companion and has no avoided neighbor.
  claim every process in @processes {
    is_due = process.stage is :active and not process.is_running
    is_free = process.template.companions.is_empty() and is_clear_of(process, @processes)
    if @contact is :up and @unknown.is_empty() and is_due and is_free { result.has(process) }
  }

  var starts = List<Process>()
  if not @is_available() { return starts }
  var pending =
    @processes.filter(it => it.stage is :active and not it.is_running and not @has_clash(it))
  while pending.find_where(process => @has_company(process, starts)) is some(at) {
    // Each start comes from `pending`, which has none that clash.
    invariant every it in starts { is_clear_of(it, @processes) }
    invariant every it in pending { is_clear_of(it, @processes) }

    // None is lost on the way.
    invariant every it in @processes {
      if it.stage is :active and not it.is_running and is_clear_of(it, @processes) {
        starts.has(it) or pending.has(it)
      }
    }

    starts.push(pending.remove(at))
  }

  starts
}

spec fn is_clear_of(start: Process, processes: [Process]) -> Bool {
  every other in processes {
    other.id == start.id
      or other.stage is :reserved
      or not (start.template.avoid.has(other.template.app)
        or other.template.avoid.has(start.template.app))
  }
}

fn Host.has_company(self, process: Process, starts: [Process]) -> Bool {
  process.template.companions.all(name => {
    starts.any(it => it.template.app == name)
      or @processes.any(it => it.stage is :active and it.is_running and it.template.app == name)
  })
}

pub fn Host.to_stop(self) -> List<ProcessId> {
  // A host is told to stop every process that's stopping or unknown, and no other.
  claim every id: ProcessId {
    result.has(id)
      == (@unknown.has(id) or @processes.any(it => it.id == id and it.stage is :stopping(_)))
  }

  @processes.filter(process => not process.is_staying()).map(process => copy process.id) + @unknown
}
