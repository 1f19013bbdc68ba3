// What can happen at the site, for tests that draw it at random.
import server/scenarios { Reply }
import ./event { Event }
import ./gas { Gas, Kg, Mass }
import ./scene { main_tank, spare_tank, vent_meter }

pub type TankId = Int where 1 <= it <= 2
pub type WellId = Int where 3 <= it <= 4
pub type CustomerId = Int where 1 <= it <= 3
pub type Bulk = Int where 1 <= it <= 9
pub type Gauge = metered | estimated
pub type Tolerance = Int where 0 <= it <= 3  // In hundreds of kilograms.

pub type Happening =
  | deliver(CustomerId, TankId)
  | transfer(TankId)  // To the other tank.
  | inject(TankId, WellId)
  | vent(TankId, Gauge)
  | leak(WellId, Gauge)
  | emit
  | stocktake(TankId, Tolerance)

pub fn Happening.meter_id(self) -> Int? {
  match self {
    :deliver(customer_id, _) => scene.inlet_of(customer_id)
    :transfer(_) => scene.pipe_meter
    :inject(_, _) => scene.well_meter
    :stocktake(tank, _) => scene.gauge_of(tank)
    :vent(_, :metered) | :leak(_, :metered) => vent_meter
    :vent(_, :estimated) | :leak(_, :estimated) | :emit => none
  }
}

pub fn Happening.is_outflow(self) -> Bool {
  self is :transfer(_) | :inject(_, _) | :vent(_, _) | :leak(_, _)
}

pub fn Happening.metered(self, bulk: Bulk) -> Mass {
  Kg(
    bulk * match self {
      :deliver(_, _) => 310
      :stocktake(_, _) => 200
      else => 70
    }
  )
}

pub table purity_of(customer_id: CustomerId) -> gas.Purity {
  1    => 0.97
  2    => 0.876543
  else => 1
}

fn other_tank(tank: TankId) -> Int { main_tank + spare_tank - tank }

pub fn Happening.event(self, kg: Mass) -> Event {
  match self {
    :deliver(customer_id, tank) => :delivery(customer_id, tank, Gas.of(kg, purity_of(customer_id)))
    :transfer(tank) => :flow(:tank(tank), :into(:tank(other_tank(tank))), kg)
    :inject(tank, id) => :flow(:tank(tank), :into(:well(id)), kg)
    :vent(tank, _) => :flow(:tank(tank), :air, kg)
    :leak(id, _) => :flow(:well(id), :air, kg)
    :emit => :emission(kg)
    :stocktake(tank, tolerance) => :stocktake(tank, kg, Kg(100 * tolerance))
  }
}

pub fn Happening.send(self, day: Str, kg: Mass, insists: Bool) -> Reply {
  var body = scene.entry_on(day, kg)
  if @meter_id() is some(id) { body = body.put("meter_id", id) }
  (path, whole) = match self {
    :deliver(id, tank) =>
      ("/deliveries", body.put("customer_id", id).put("purity", purity_of(id)).put("to_id", tank))
    :transfer(tank) => ("/transfers", body.put("from_id", tank).put("to_id", other_tank(tank)))
    :inject(tank, id) => ("/injections", body.put("from_id", tank).put("to_id", id))
    :vent(tank, _) => ("/vents", body.put("from_id", tank))
    :leak(id, _) => ("/vents", body.put("from_id", id))
    :emit => ("/emissions", body)
    :stocktake(tank, tolerance) =>
      ("/stocktakes", body.put("from_id", tank).put("tolerance_kg", 100 * tolerance))
  }

  scene.post_entry(path, whole, insists and @is_outflow())
}
