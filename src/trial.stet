// What a new outflow does to the shortfalls. They're compared one outflow at a time, since in any
// total, even one tank's, a shortfall that shrinks would hide another that grows.
import ./books { Books }
import ./event { Event }
import ./gas { Mass }

pub type Trial {
  without_it: Books,
  pub readonly growth: Mass,  // Its own shortfall, and all that it has added to later ones.
}

// `books` are as they stand just before the new outflow.
pub fn Trial.new(books: Books, outflow: Event) -> Trial {
  claim identical(result.without_it, books)
  claim result.growth.units == books.grams_short_for(outflow)

  Trial { without_it: books, growth: books.shortfall_of(outflow) }
}

// Takes each later event in order, and the books just before it, which count the new outflow.
pub fn Trial.follow(edit self, with_it: Books, at: Moment, event: Event) {
  spec added = with_it.grams_short_for(event) - (old @without_it).grams_short_for(event)

  // Every gram that's added to a shortfall counts, and nothing makes up for it.
  claim @growth.units == (old @growth).units + max(added, 0)

  @growth += max(with_it.shortfall_of(event) - @without_it.shortfall_of(event), 0)
  @without_it.apply(at, event)
}
