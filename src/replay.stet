// Works out the books from the journal. They're saved at regular checkpoints, so a request only
// replays what it affects, or the few entries since the last one.
import json
import settings
import sql { Row }
import time
import server/db { Tx }
import ./access { BooksLock }
import ./bias { Bias }
import ./books { Books }
import ./entry { Entry, Facts }
import ./event { Event }
import ./gas { Mass }
import ./trial { Trial }

// Where an entry comes in the order of counting, which is by time and then by slot.
pub data Position is Row { at: Moment, slot: Int }

spec fn Position.is_before(self, other: Position) -> Bool {
  @at < other.at or (@at == other.at and @slot < other.slot)
}

// This comes before every entry at that time, since slots start at 1.
pub fn start_of(at: Moment) -> Position {
  // So a period has the entries at its start, and not those at its end.
  claim every entered: Position {
    if entered.slot >= 1 { entered.is_before(result) == (entered.at < at) }
  }

  Position { at, slot: 0 }
}

pub fn position_of(saved: Entry) -> Position {
  Position { at: saved.facts.value.at, slot: saved.taken_slot else saved.id.value }
}

// No entry may be before this.
pub const beginning = start_of(Moment.from_ms(time.min_millis))

// No entry is after this, since none may be in the future.
pub const the_end = start_of(Moment.from_ms(time.max_millis))

// So the books before `the_end`, which a statement takes as those of now, leave no year out.
claim beginning.at.ms() <= time.min_millis and the_end.at.ms() >= time.max_millis

// A wider spacing stores fewer checkpoints, and makes each request replay more entries.
pub data Spacing { entries_per_checkpoint: Int }

fn entries_per_checkpoint() -> Int { settings.Given<Spacing>.get().entries_per_checkpoint }

data Checkpoint { last: Position, books: json.AsText<Books> }
Checkpoint is Row { books as "saved_books" }

data Line is Row { slot: Int, facts: Facts }

// An entry as it counts, once its meter is corrected.
data Step { position: Position, event: Event }

// Returns the books after all the entries that come before `end`.
pub fn books_before(edit tx: Tx, end: Position) -> Books {
  var reached = checkpoint_before(edit tx, end)
  while reached.advance(edit tx, end) {}
  reached.books.value
}

// Returns what one entry counts as, once its meter is corrected.
pub fn event_of(edit tx: Tx, facts: Facts) -> Event {
  facts.event(biases_between(edit tx, facts.at, facts.at))
}

// Whatever changes the journal or the corrections has to call this or `recalculate_outflow` in the
// same transaction, with a position that's no later than the first entry it affects. Returns the
// books as they now are.
pub fn recalculate(edit tx: Tx, lock: BooksLock, from: Position) -> Books {
  claim if succeeds { rewind(from: from) returned _ }

  var reached = rewind(edit tx, lock, from)
  while reached.advance(edit tx, the_end) { reached.save(edit tx, lock) }
  access.hold_token(edit tx, lock.staff)
  reached.books.value
}

// Like `recalculate`, from a new outflow. Returns its own shortfall, plus all that it adds to later
// ones. It tries the outflow as it goes, so that the journal is read once.
pub fn recalculate_outflow(edit tx: Tx, lock: BooksLock, outflow: Position) -> Mass {
  claim if succeeds { rewind(from: outflow) returned _ }

  var reached = rewind(edit tx, lock, outflow), tried: Trial? = none
  loop {
    steps = reached.steps_toward(edit tx, the_end)
    for step in steps {
      if step.position == outflow {
        tried = Trial(reached.books.value, step.event)
      } else if edit tried is some(begun) {
        begun.follow(reached.books.value, step.position.at, step.event)
      }

      reached.apply(step)
    }

    if steps.size < entries_per_checkpoint() { break }
    reached.save(edit tx, lock)
  }

  access.hold_token(edit tx, lock.staff)
  tried?.growth else panic("the new outflow is in the journal")
}

// Whether the books have been recalculated, from no later than an entry with this time and slot.
pub spec fn has_recalculated(at: Moment, slot: Int) -> Bool {
  entry = Position { at, slot }
  (any recalculate(_, _, from) returned _ { not entry.is_before(from) })
    or any recalculate_outflow(_, _, from) returned _ { not entry.is_before(from) }
}

// Deletes the checkpoints that count anything from this position on, and returns the last one left.
fn rewind(edit tx: Tx, lock: BooksLock, from: Position) -> Checkpoint {
  checkpoints = access.checkpoints_to_write(lock)
  tx.execute("delete from {checkpoints} where (at, slot) >= ({from.at}, {from.slot})")
  checkpoint_before(edit tx, from)
}

fn checkpoint_before(edit tx: Tx, end: Position) -> Checkpoint {
  found = tx.one<Checkpoint>("""
    select * from {access.checkpoints()} where (at, slot) < ({end.at}, {end.slot})
    order by at desc, slot desc limit 1
    """)
  found else Checkpoint { last: beginning, books: json.AsText(Books()) }
}

fn Checkpoint.save(self, edit tx: Tx, lock: BooksLock) {
  tx.insert(access.checkpoints_to_write(lock), self)
}

// Applies the entries up to the next checkpoint. Returns false if it got to `end` first.
fn Checkpoint.advance(edit self, edit tx: Tx, end: Position) -> Bool {
  steps = @steps_toward(edit tx, end)
  for step in steps { @apply(step) }
  steps.size == entries_per_checkpoint()
}

fn Checkpoint.apply(edit self, step: Step) {
  @last = step.position
  @books.value.apply(step.position.at, step.event)
}

// Returns the entries up to the next checkpoint, or those before `end` if that's fewer.
fn Checkpoint.steps_toward(self, edit tx: Tx, end: Position) -> List<Step> {
  lines = tx.all<Line>("""
    select *, {entry.slot} as slot from {access.journal_to_replay()}
    where (at, {entry.slot}) > ({@last.at}, {@last.slot})
      and (at, {entry.slot}) < ({end.at}, {end.slot})
    order by at, slot limit {entries_per_checkpoint()}
    """)
  newest = lines.last() else return []
  biases = biases_between(edit tx, @last.at, newest.facts.at)
  lines.map(line => Step {
    position: Position { at: line.facts.at, slot: line.slot },
    event: line.facts.event(biases),
  })
}

fn biases_between(edit tx: Tx, earliest: Moment, latest: Moment) -> List<Bias> {
  tx.all<Bias>("""
    select * from {access.corrections_to_replay()}
    where starts_at <= {latest} and ends_at > {earliest} order by id
    """)
}
