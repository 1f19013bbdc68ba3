// The routes that show the books, as they are now or as they stood at an earlier time.
import error
import format
import json { Json }
import server/db { Tx }
import server/http { Staff }
import ./access { Bearer, Viewer }
import ./balance { Balance }
import ./books { Books }
import ./certify
import ./entry { Entry }
import ./gas { Gas, Kg, Mass }
import ./holding { Place }
import ./replay
import ./routes { Routes }
import ./site
import ./statements

pub fn add_routes(edit routes: any Routes of Bearer) {
  routes.add_read("GET /balance", show_site_balance)
  routes.add_read("GET /customers/:id/balance", show_customer_balance)
  routes.add_read("GET /equipment/:id/contents", show_contents)
  routes.add_read("GET /entries/:id/shares", show_shares)
}

data AsOf is http.Query { until: Moment? = none }

fn AsOf.end(self) -> Moment { @until else replay.the_end.at }
fn AsOf.books(self, edit tx: Tx) -> Books { replay.books_before(edit tx, replay.start_of(@end())) }

data SiteBalance is Json {
  received: Gas,
  in_tanks: Gas,
  injected: Gas,
  lost: Gas,
  emissions_kg: Mass,
  net_stored_kg: Kg,
  hold_kg: Mass,
  shortfall_kg: Mass,
  customers: List<Balance>,
}

fn show_site_balance(_: Staff<Bearer>, edit tx: Tx, as_of: AsOf) -> SiteBalance {
  site_balance(as_of.books(edit tx))
}

fn site_balance(books: Books) -> SiteBalance {
  claim result.received.co2 == result.in_tanks.co2 + result.injected.co2 + result.lost.co2
  claim result.received.impurities
    == result.in_tanks.impurities + result.injected.impurities + result.lost.impurities

  // The site's figures are its customers', added up.
  claim result.received.co2 == result.customers.sum(customer => customer.received.co2)
  claim result.injected.co2 == result.customers.sum(customer => customer.injected.co2)
  claim result.lost.co2 == result.customers.sum(customer => customer.lost.co2)
  claim result.hold_kg == result.customers.sum(customer => customer.hold_kg)
  claim if result.customers.any(customer => customer.injected.co2 > 0) {
    result.net_stored_kg == result.customers.sum(customer => customer.net_stored_kg)
  }

  customers = balance.all(books)
  injected = gas.total(customers.map(customer => customer.injected))
  SiteBalance {
    received: gas.total(customers.map(customer => customer.received)),
    in_tanks: gas.total(customers.map(customer => customer.in_tanks)),
    injected,
    lost: gas.total(customers.map(customer => customer.lost)),
    emissions_kg: books.emitted,
    net_stored_kg: injected.co2 - books.emitted,
    hold_kg: customers.sum(customer => customer.hold_kg),
    shortfall_kg: books.total_shortfall(),
    customers: customers.sorted_by(customer => customer.customer_id),
  }
}

data CustomerBalance is Json {
  balance: format.Flat<Balance>,
  certified_total_kg: Mass,
  excess_kg: Mass,
}

fn show_customer_balance(viewer: Viewer, edit tx: Tx, id: Int, as_of: AsOf) -> CustomerBalance {
  // The books hold everyone's figures. They aren't read for a request that's refused, and the reply
  // has just the balance that was asked for.
  claim before replay.books_before(_, _) {
    site.sees_customer(viewer: viewer, id: id) returned true
  }

  claim if succeeds {
    any replay.books_before(_, end) returned books {
      end == replay.start_of(as_of.end()) and result.balance.value == balance.of_customer(books, id)
    }
  }

  claim if succeeds {
    result.excess_kg == max(result.certified_total_kg - result.balance.value.net_stored_kg, 0)
  }

  if not site.sees_customer(edit tx, viewer, id) { fail error.not_found() }
  found = balance.of_customer(as_of.books(edit tx), id)
  certified = statements.certified_total(edit tx, viewer, id, as_of.end())
  CustomerBalance {
    balance: format.Flat(found),
    certified_total_kg: certified,
    excess_kg: certify.excess(certified, found.net_stored_kg),
  }
}

data Share is Json { customer_id: Int, gas: format.Flat<Gas> }
data Division is Json { total: Gas, customers: List<Share>, shortfall_kg: Mass }

fn show_contents(staff: Staff<Bearer>, edit tx: Tx, id: Int, as_of: AsOf) -> Division {
  place: Place = match error.found(site.kind_of(edit tx, staff, id)) {
    :tank => :tank(id)
    :well => :well(id)
  }

  books = as_of.books(edit tx)
  shares = books.holdings.map(holding => share(holding.customer_id, holding.gas_in(place)))
  division(shares, books.total_shortfall_from(id))
}

// Shows how an outflow or a stocktake's missing gas was divided, by the books as they now are.
fn show_shares(staff: Staff<Bearer>, edit tx: Tx, id: Int) -> Division {
  found = error.found(tx.find<Entry>(access.all_entries(staff), id))
  source = found.facts.value.source()
    else fail error.not_found("that entry takes no gas out of a tank or a well")

  // It moved nothing, and whatever has its slot now is another entry.
  if found.voided_at is not none { return division([], 0) }

  event = replay.event_of(edit tx, found.facts.value)
  before = replay.books_before(edit tx, replay.position_of(found))
  var after = copy before
  after.apply(found.facts.value.at, event)
  division(
    before.holdings.map(holding => {
      left = after.holding_of(holding.customer_id).gas_in(source)
      share(holding.customer_id, holding.gas_in(source).minus(left))
    }),
    before.shortfall_of(event),
  )
}

fn share(customer_id: Int, part: Gas) -> Share { Share { customer_id, gas: format.Flat(part) } }

fn division(shares: [Share], shortfall_kg: Mass) -> Division {
  Division {
    total: gas.total(shares.map(one => one.gas.value)),
    customers: shares.filter(one => one.gas.value.mass() > 0).sorted_by(one => one.customer_id),
    shortfall_kg,
  }
}
