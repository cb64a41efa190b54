// What a developer declares about an application.
import json { Json }

const name_letters = ascii_set("abcdefghijklmnopqrstuvwxyz0123456789-_.")

// The name of an application or a host.
pub type Name = Text
  where is_name(it),
    "must be 1 to 63 of a-z, 0-9, '-', '_' and '.', and begin with a letter or a digit"

fn is_name(text: Str) -> Bool {
  first = text.get(0) else return false
  text.size <= 63
    and (first.is_letter() or first.is_digit())
    and text.bytes.all(byte => name_letters.has(byte))
}

// A quantity of memory or of processor units.
pub type Amount = Int where 1 <= it <= 1_000_000_000

pub type Copies = Int where 0 <= it <= 1_000

// A higher number is more important.
pub type Priority = Int where 0 <= it <= 1_000_000

// The service passes this to the hosts without reading it.
pub type Command = Text where 1 <= it.size <= 2_000

pub type Names = List<Name> where it.size <= 16

pub data App is Json {
  command: Command,
  copies: Copies,
  memory: Amount,
  cpu: Amount,
  priority: Priority = 0,
  avoid: Names = [],            // It may name itself, to have at most one copy on each host.
  share_host_with: Names = [],  // its companions, each of which has to have a copy on its host
  spread: Bool = false,         // whether each new copy goes to the host with the fewest
}

// What each copy of an application is made from. A process keeps its own, because it holds what it
// was started with until it stops, whatever has been declared since.
pub data Template {
  app: Name,
  command: Command,
  memory: Amount,
  cpu: Amount,
  priority: Priority,
  avoid: Names,
  companions: Names,
}

pub fn App.template(self, name: Str) -> Template {
  Template {
    app: Name(name),
    command: @command,
    memory: @memory,
    cpu: @cpu,
    priority: @priority,
    avoid: @avoid,
    companions: @share_host_with,
  }
}

pub fn App.differs_only_in_spread(self, other: App) -> Bool {
  other == App { ..self, spread: not @spread }
}

// Whether a process that was made from this has to be replaced to match the declaration.
pub fn Template.is_outdated(self, app: App) -> Bool {
  @command != app.command or @memory != app.memory or @cpu != app.cpu
}

// It's enough that one of the two names the other.
pub fn Template.clashes_with(self, other: Template) -> Bool {
  @avoid.has(other.app) or other.avoid.has(@app)
}

// The application's companions, their companions and so on.
pub fn all_companions(apps: Map<Text, App>, name: Str) -> Set<Text> {
  var seen = Set<Text>(), pending: List<Text> = [name]
  while pending.pop() is some(next) {
    app = apps.get(next) else continue
    for companion in app.share_host_with {
      if seen.add(companion) { pending.push(companion) }
    }
  }

  seen
}

// Each copy in a circle would wait for another to be placed first.
pub fn is_in_circle(apps: Map<Text, App>, name: Str) -> Bool {
  all_companions(apps, name).has(name)
}
