// Decides who rides on which run. It works on a draft, which the board then adopts through the
// roster, so a mistake here can't overfill a van.
import ./route { Offer, Rider, Route }

pub data Draft { routes: List<Route>, unplaced: List<Rider> }

// Finds a run for everyone who has none, unless no van could ever carry them. Wheelchair users go
// first, since fewer vans can take them, and the rest go in the order that they come out.
pub fn Draft.place_everyone(edit self) {
  var riders = replace(edit @unplaced, [])
  riders.sort_by(rider => (not rider.needs.uses_wheelchair, rider.ready, rider.name[..]))
  for rider in take riders {
    match @best_offer(rider) {
      some((at, offer)) => @routes[at].add(rider, offer.spot)
      none => @unplaced.push(rider)
    }
  }
}

// Returns the best offer, and the position of the route that made it.
fn Draft.best_offer(self, rider: Rider) -> (Size, Offer)? {
  var offers = List<(Size, Offer)>()
  for at, route in @routes {
    if route.best_offer(rider) is some(offer) { offers.push((at, offer)) }
  }

  offers.min_by(((_, offer)) => offer.cost)
}
