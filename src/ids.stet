// Ids for new processes. No id is used twice, so a late check-in can't be mistaken for news of
// another process.

pub type ProcessId = Text where 1 <= it.size <= 64

// Ties a copy on a draining host to its replacement. A process's own id changes if it's restarted.
pub type MoveId = ProcessId

// `prefix` has to be new, and to sort after all earlier ones. Older processes then have lower ids.
pub type Ids { prefix: Text, used: Int = 0 }

pub fn Ids.new(take prefix: Text) -> Ids { Ids { prefix } }

pub fn Ids.next(edit self) -> ProcessId {
  @used += 1
  ProcessId("{@prefix}-{@used.zero_pad(5)}")
}
