// Ids for new processes. No id is used twice, so a late check-in can't be mistaken for news of
// another process.

// `prefix` has to be new, and to sort after all earlier ones. Older processes then have lower ids.
pub type Ids { prefix: Text, used: Int = 0 }

pub fn Ids.new(take prefix: Text) -> Ids { Ids { prefix } }

pub fn Ids.next(edit self) -> Text {
  @used += 1
  "{@prefix}-{@used.zero_pad(5)}"
}
