// What several routes read from a request.
import error
import time
import server/owned

pub type Name = Text where 1 <= it.char_count() <= 100, not it.is_blank(), "can't be blank"
pub type Reason = Text where not it.is_blank() and it.char_count() <= 1000

// A time that's saved. Its zone can take it outside these years, and RFC 3339 then can't show it.
pub type Time = Moment
  where time.min_millis <= it.ms() <= time.max_millis, "must be in the years 0 to 9999, in UTC"

// A list's `after` and `limit`, from the query string.
pub type Paging = owned.Wanted<100>

pub fn invalid(field: Literal, problem: error.Sentence) -> error.Error {
  error.with_field(error.bad_request(problem), field)
}
