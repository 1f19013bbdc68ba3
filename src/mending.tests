// Enters readings wrongly, voids them and enters them again.
import json
import keys { KeyChecks }
import time
import server/scenarios
import ./balance
import ./books { Books }
import ./gas { Kg }
import ./happening { Bulk, Happening }
import ./scene { admin, cement, created, kg_at, lime, main_tank, start_of, well, with_site }

with scenarios
with Keys, KeyChecks = scene.server_keys()

const the_day: Str = "01-01"

// How many wrong amounts are entered and voided before the right one.
type Slips = Int where 0 <= it <= 2
data Mending { happening: Happening, bulk: Bulk, slips: Slips }
type Mendings = List<Mending> where it.size <= 10

// Deliveries share this time with every kind of outflow, so the books depend on their order.
fn busy_day(drawn: [Mending]) -> List<Mending> {
  fixed: List<Mending> = [
    Mending { happening: :deliver(cement, main_tank), bulk: 5, slips: 0 },
    Mending { happening: :inject(main_tank, well), bulk: 9, slips: 0 },
    Mending { happening: :deliver(lime, main_tank), bulk: 4, slips: 0 },
    Mending { happening: :vent(main_tank, :estimated), bulk: 3, slips: 0 },
  ]

  var day = List<Mending>()
  for mending in fixed[..1] + drawn + fixed[1..] {
    meter_id = mending.happening.meter_id()
    if meter_id is none or day.all(one => one.happening.meter_id() != meter_id) {
      day.push(mending)
    }
  }

  day
}

// This knows nothing about slots. It expects the books of the right readings, as first entered.
test "once its readings are mended, the site has the books it would have had" (drawn: Mendings) {
  set_time_limit(5m)
  mendings = busy_day(drawn)
  var books = Books()
  at = time.parse(start_of(the_day)) else panic("that's a time")
  for mending in mendings {
    books.apply(at, mending.happening.event(mending.happening.metered(mending.bulk)))
  }

  with_site(() => {
    var ids = mendings.map(mending => mending.send(mending.slips))
    for round in 1..=2 {
      wrong = List.filled_by(mendings.size, i => i).filter(i => mendings[i].slips >= round)
      for i in wrong.reversed() { scene.void(ids[i]) }
      for i in wrong { ids[i] = mendings[i].send(mendings[i].slips - round) }
    }

    shown = admin().get("/balance")
    expect shown.json_at("customers")
      == json.encode(balance.all(books).sorted_by(one => one.customer_id))
    expect kg_at(shown, "shortfall_kg") == books.total_shortfall()
  })
}

fn Mending.send(self, slips_left: Int) -> Int {
  kg = @happening.metered(@bulk) + Kg(100 * slips_left)
  created(@happening.send(the_day, kg, insists: true))
}
