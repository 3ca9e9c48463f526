// The studio's orders.
import time
import server/backend { Staff }
import ../share/occasions { Occasion }
import ./access
import ./state { State }

pub data Summary { key id: Text, name: Text, occasion: Occasion, firing_day: time.Date? }

export query list(painter: Staff, db: State) -> List<Summary> {
  access.studio_plates(db, painter).map(((id, plate)) => Summary {
    id,
    name: plate.order.name,
    occasion: plate.occasion,
    firing_day: plate.order.firing_day,
  })
}
