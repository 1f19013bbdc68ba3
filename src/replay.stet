// Works out the books from the journal.
import sql { Row }
import time
import server/db { Tx }
import ./access
import ./books { Books }
import ./entry { Facts }

// A place in the journal, whose order is by time and then by id.
pub data Position is Row { at: Moment, id: Int }

// This comes before every entry at that time, since ids start at 1.
pub fn start_of(at: Moment) -> Position { Position { at, id: 0 } }

// No entry may be before this.
pub const beginning = start_of(Moment.from_ms(time.min_millis))

// No entry is after this, since none may be in the future.
pub const the_end = start_of(Moment.from_ms(time.max_millis))

const batch_size = 500

data Line is Row { id: Int, facts: Facts }

// Returns the books after all the entries that come before `end`.
pub fn books_before(edit tx: Tx, end: Position) -> Books {
  var books = Books(), done = beginning
  loop {
    lines = tx.all<Line>("""
      select * from {access.journal_to_replay()}
      where (at, id) > ({done.at}, {done.id}) and (at, id) < ({end.at}, {end.id})
      order by at, id limit {batch_size}
      """)
    for line in lines {
      books.apply(line.facts.at, line.facts.event())
      done = Position { at: line.facts.at, id: line.id }
    }

    if lines.size < batch_size { return books }
  }
}
