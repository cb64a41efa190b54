// Which copies on draining hosts still want a replacement, as a plan goes on.
import ./host { Process }
import ./ids { MoveId }

// `host` is the old copy's. If that's a companion with a follower there, its replacement
// `must_be_brought` by a follower's.
pub data Vacancy { move: MoveId, host: Text, must_be_brought: Bool }

pub type Vacancies {
  open: Map<Text, List<Vacancy>> = Map(),  // by application
  filled: Map<MoveId, Vacancy> = Map(),
}

pub fn Vacancies.new() -> Vacancies { Vacancies {} }

pub fn Vacancies.add(edit self, app: Str, take vacancy: Vacancy, is_filled: Bool) {
  if is_filled {
    @filled[vacancy.move] = vacancy
  } else {
    @open.get_or_insert(app, []).push(vacancy)
  }
}

pub fn Vacancies.of(self, app: Str) -> [Vacancy] {
  if @open.get(app) is some(open) { open } else { [] }
}

// How many replacements can be placed without a follower to bring them.
pub fn Vacancies.free(self, app: Str) -> Int { @of(app).count(it => not it.must_be_brought) }

// The move in which this process is the replacement. It mustn't be on a draining host.
pub fn Vacancies.filled_by(self, process: Process) -> MoveId? {
  if @filled.has(try process.move) { process.move } else { none }
}

// Whether the process was the replacement of a copy that now has none.
pub fn Vacancies.is_open_to(self, process: Process) -> Bool {
  @of(process.template.app).any(it => it.move == process.move)
}

// The move for a companion that a follower brings. A replacement takes its own old host's, if it
// can.
pub fn Vacancies.for_companion(self, app: Str, follower: Str, move: MoveId?) -> MoveId {
  origin = @of(follower).first_where(it => it.move == move)?.host
  best = @of(app).min_by(it => (not (it.must_be_brought and it.host == origin), it.must_be_brought))
  (best else panic("only a spare companion is brought")).move
}

pub fn Vacancies.fill(edit self, app: Str, move: MoveId) {
  at = @of(app).find_where(it => it.move == move) else panic("a copy has one replacement")
  @filled[move] = @open[app].remove(at)
}

pub fn Vacancies.reopen(edit self, app: Str, move: MoveId) {
  vacancy = @filled.swap_remove(move) else panic("it had a replacement")
  @add(app, vacancy, is_filled: false)
}
