// Works out the books from the journal. They're saved at regular checkpoints, so a request only
// replays what it affects, or the few entries since the last one.
import json
import settings
import sql { Row }
import time
import server/db { Tx }
import ./access { BooksLock }
import ./bias { Bias }
import ./books { Books }
import ./entry { Entry, Facts }
import ./event { Event }
import ./gas { Mass }
import ./trial { Trial }

// A place in the journal, whose order is by time and then by slot.
pub data Position is Row { at: Moment, slot: Int }

spec fn Position.is_before(self, other: Position) -> Bool {
  @at < other.at or (@at == other.at and @slot < other.slot)
}

// This comes before every entry at that time, since slots start at 1.
pub fn start_of(at: Moment) -> Position {
  // So a period has the entries at its start, and not those at its end.
  claim every entered: Position {
    if entered.slot >= 1 { entered.is_before(result) == (entered.at < at) }
  }

  Position { at, slot: 0 }
}

pub fn position_of(saved: Entry) -> Position {
  Position { at: saved.facts.value.at, slot: saved.taken_slot else saved.id.value }
}

// No entry may be before this.
pub const beginning = start_of(Moment.from_ms(time.min_millis))

// No entry is after this, since none may be in the future.
pub const the_end = start_of(Moment.from_ms(time.max_millis))

// So the books before `the_end`, which a statement takes as those of now, leave no year out.
claim beginning.at.ms() <= time.min_millis and the_end.at.ms() >= time.max_millis

// A wider spacing stores fewer checkpoints, and makes each request replay more entries.
pub data Spacing { entries_per_checkpoint: Int }

data Checkpoint { last: Position, books: json.AsText<Books> }
Checkpoint is Row { books as "saved_books" }

data Line is Row { slot: Int, facts: Facts }

// Returns the books after all the entries that come before `end`.
pub fn books_before(edit tx: Tx, end: Position) -> Books {
  var reached = checkpoint_before(edit tx, end)
  while reached.advance(edit tx, end, ignore) {}
  reached.books.value
}

// Returns what one entry counts as, once its meter is corrected.
pub fn event_of(edit tx: Tx, facts: Facts) -> Event {
  facts.event(biases_between(edit tx, facts.at, facts.at))
}

// Whatever changes the journal or the corrections has to call this in the same transaction, with a
// position that's no later than the first entry it affects. Returns the books as they now are.
// `watch` is given each entry that's replayed, with the books just before it.
pub fn recalculate(
  edit tx: Tx,
  lock: BooksLock,
  from: Position,
  watch: fn(Position, Books, Event) = ignore,
) -> Books {
  checkpoints = access.checkpoints_to_write(lock)
  tx.execute("delete from {checkpoints} where (at, slot) >= ({from.at}, {from.slot})")

  var reached = checkpoint_before(edit tx, from)
  while reached.advance(edit tx, the_end, watch) { tx.insert(checkpoints, reached) }
  access.hold_token(edit tx, lock.staff)
  reached.books.value
}

pub fn ignore(_: Position, _: Books, _: Event) {}

// Recalculates from a new outflow. Returns its own shortfall, plus all that it adds to later ones.
pub fn recalculate_outflow(edit tx: Tx, lock: BooksLock, outflow: Position) -> Mass {
  var tried: Trial? = none
  _ = recalculate(edit tx, lock, outflow, (position, books, event) => {
    if edit tried is some(begun) { begun.follow(books, position.at, event) }
    if position == outflow { tried = Trial(books, event) }
  })

  tried?.growth else panic("the new outflow is in the journal")
}

// Whether the books have been recalculated, from no later than an entry with this time and slot.
pub spec fn has_recalculated(at: Moment, slot: Int) -> Bool {
  any recalculate(_, _, from, _) returned _ { not Position { at, slot }.is_before(from) }
}

fn checkpoint_before(edit tx: Tx, end: Position) -> Checkpoint {
  found = tx.one<Checkpoint>("""
    select * from {access.checkpoints()} where (at, slot) < ({end.at}, {end.slot})
    order by at desc, slot desc limit 1
    """)
  found else Checkpoint { last: beginning, books: json.AsText(Books()) }
}

// Applies the entries up to the next checkpoint. Returns false if it got to `end` first.
fn Checkpoint.advance(
  edit self,
  edit tx: Tx,
  end: Position,
  watch: fn(Position, Books, Event),
) -> Bool {
  wanted = settings.Given<Spacing>.get().entries_per_checkpoint
  lines = tx.all<Line>("""
    select *, {entry.slot} as slot from {access.journal_to_replay()}
    where (at, {entry.slot}) > ({@last.at}, {@last.slot})
      and (at, {entry.slot}) < ({end.at}, {end.slot})
    order by at, slot limit {wanted}
    """)
  newest = lines.last() else return false
  biases = biases_between(edit tx, @last.at, newest.facts.at)
  for line in lines {
    event = line.facts.event(biases)
    @last = Position { at: line.facts.at, slot: line.slot }
    watch(@last, @books.value, event)
    @books.value.apply(@last.at, event)
  }

  lines.size == wanted
}

fn biases_between(edit tx: Tx, earliest: Moment, latest: Moment) -> List<Bias> {
  tx.all<Bias>("""
    select * from {access.corrections_to_replay()}
    where starts_at <= {latest} and ends_at > {earliest} order by id
    """)
}
