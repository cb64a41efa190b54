// Whether one more copy can go on one host, and what that would take.
import ./app { Template }
import ./host { Host, Load, Process }

pub type Fit =
  | now
  | after_stops                // that have been ordered already
  | displacing(List<Process>)  // the victims
  | rejected

pub fn assess(host: Host, template: Template) -> Fit {
  if not host.is_available() { return :rejected }
  staying = host.processes.filter(process => process.is_staying())
  if not template.companions.all(name => staying.any(it => it.template.app == name)) {
    return :rejected
  }

  if can_start_now(host, template) { return :now }

  // Begin with only those that can't be displaced.
  var kept = Kept(staying, template)
  for at, process in staying {
    if process.template.priority >= template.priority { kept.add(kept.with_companions(at)) }
  }

  if not host.offer.covers(kept.load) or kept.has_clash { return :rejected }

  // Then keep each other one that still fits. That spares the more important, and leaves no victim
  // that could have stayed.
  for at in most_important_first(staying) {
    group = kept.with_companions(at)
    if host.offer.covers(kept.load_with(group)) and not kept.clashes(group) { kept.add(group) }
  }

  victims = kept.others()
  if victims.is_empty() { :after_stops } else { :displacing(victims) }
}

// If nothing is stopping, then whatever is reserved is about to start too.
fn can_start_now(host: Host, template: Template) -> Bool {
  host.offer.covers(host.load(_ => true).plus(template))
    and not host.processes.any(it => it.template.clashes_with(template))
    and (host.processes.all(it => it.is_staying())
      or template.companions.all(name => host.has_active(name)))
}

fn most_important_first(processes: [Process]) -> List<Int> {
  List
    .filled_by(processes.size, at => at)
    .sorted_by(at => (-processes[at].template.priority, not processes[at].is_assigned()))
}

// Which of a host's processes would stay beside a newcomer. Whatever is kept, its companions are.
type Kept {
  processes: [Process],
  newcomer: read Template,
  is_kept: List<Bool>,
  apps: Set<Str>,  // of the kept processes and the newcomer
  load: Load,      // likewise
  has_clash: Bool = false,
}

fn Kept.new(processes: [Process], newcomer: Template) -> Kept {
  var kept = Kept {
    processes,
    newcomer,
    is_kept: List.filled(processes.size, false),
    apps: Set.of([newcomer.app[..]]),
    load: Load {}.plus(newcomer),
  }

  kept.add(kept.companions_of(newcomer))
  kept
}

// The positions that keeping this one would add.
fn Kept.with_companions(self, at: Int) -> List<Int> {
  if @is_kept[at] { [] } else { @companions_of(@processes[at].template) + [at] }
}

// The oldest copy of each companion that isn't kept yet, and of theirs in turn.
fn Kept.companions_of(self, template: Template) -> List<Int> {
  var found = List<Int>(), pending = template.companions.map(name => name[..])
  while pending.pop() is some(name) {
    if @apps.has(name) { continue }
    at = @processes.find_where(it => it.template.app == name) else panic("a companion is there")
    if found.has(at) { continue }
    found.push(at)
    for companion in @processes[at].template.companions { pending.push(companion) }
  }

  found
}

fn Kept.load_with(self, group: [Int]) -> Load {
  var load = @load
  for at in group { load = load.plus(@processes[at].template) }
  load
}

fn Kept.clashes(self, group: [Int]) -> Bool {
  group.any(at => @processes[at].template.clashes_with(@newcomer))
}

fn Kept.add(edit self, group: [Int]) {
  @load = @load_with(group)
  @has_clash = @has_clash or @clashes(group)
  for at in group {
    @is_kept[at] = true
    @apps.add(@processes[at].template.app)
  }
}

fn Kept.others(self) -> List<Process> {
  var others = List<Process>()
  for at, process in @processes {
    if not @is_kept[at] { others.push(process) }
  }

  others
}
