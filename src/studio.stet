// What a painter sees of the studio's plates.
import time
import server/backend { Staff }
import ../share/dates { DateStyle }
import ../share/inscription { PerField }
import ../share/occasions { Occasion }
import ./access
import ./progress { Speller, Status, Verdict }
import ./state { State }

pub data Summary { key id: Text, name: Text, occasion: Occasion, firing_day: time.Date? }

export query list(painter: Staff, db: State) -> List<Summary> {
  access.studio_plates(db, painter).map(((id, plate)) => Summary {
    id,
    name: plate.order.name,
    occasion: plate.occasion,
    firing_day: plate.order.firing_day,
  })
}

pub data Overview {
  id: Text,
  revision: Int,
  occasion: Occasion,
  date_style: DateStyle,
  name: Text,
  message: Text,
  firing_day: time.Date?,
  status: Status,
  first: Speller,
  second: Speller,
  lines: PerField<Verdict>,
}

export query get(painter: Staff, db: State, id: Text) -> Overview {
  plate = access.studio_plate(db, painter, id)
  Overview {
    id,
    revision: plate.revision,
    occasion: plate.occasion,
    date_style: plate.date_style,
    name: plate.order.name,
    message: plate.order.message,
    firing_day: plate.order.firing_day,
    status: progress.status(plate),
    first: progress.speller(db, id, plate, plate.spellers.first),
    second: progress.speller(db, id, plate, plate.spellers.second),
    lines: progress.verdicts(db, plate.lines),
  }
}
