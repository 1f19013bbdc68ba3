// What an entry means for the books, once its meter has been corrected.
import ./gas { Gas, Mass }
import ./holding { Destination, Place }

pub type Event =
  | delivery(customer_id: Int, tank_id: Int, gas: Gas)
  | flow(source: Place, destination: Destination, mass: Mass)
  | emission(Mass)
  | stocktake(tank_id: Int, measured: Mass, tolerance: Mass)

pub spec fn Event.grams(self) -> Int {
  match self {
    :delivery(_, _, delivered) => delivered.co2.units + delivered.impurities.units
    :flow(_, _, mass) | :emission(mass) | :stocktake(_, mass, _) => mass.units
  }
}

pub spec fn Event.delivered_to(self, customer_id: Int, place: Place) -> Gas {
  :delivery(sender_id, tank_id, delivered) = self else return Gas {}
  if sender_id == customer_id and place == :tank(tank_id) { delivered } else { Gas {} }
}

pub spec fn Event.flows_through(self, place: Place) -> Bool {
  match self {
    :flow(source, destination, _) => source == place or destination == :into(place)
    :stocktake(tank_id, _, _) => place == :tank(tank_id)
    :delivery(_, _, _) | :emission(_) => false
  }
}
