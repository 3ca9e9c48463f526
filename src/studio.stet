// What a painter sees of the studio's plates.
import fields
import time
import server/backend { Now, Staff }
import ../share/occasions { Occasion }
import ./access
import ./orders { Details }
import ./plate { Plate }
import ./progress { Speller, ShownLine, Status }
import ./state { State }

pub data Summary {
  key id: Text,
  name: Text,
  occasion: Occasion,
  status: Status,
  agreed_lines: Int,
  all_lines: Int,
  waiting_for: Text,
  firing_day: time.Date?,
  is_late: Bool,
}

pub Summary is fields.Fields

export query list(painter: Staff, db: State, now: Now) -> List<Summary> {
  today = orders.studio_day(now)
  access.studio_plates(db, painter).map(((id, plate)) => summary(db, id, plate, today))
}

pub fn summary(db: State, id: Str, plate: Plate, today: time.Date) -> Summary {
  first = progress.speller(db, id, plate, plate.spellers.first)
  second = progress.speller(db, id, plate, plate.spellers.second)
  Summary {
    id,
    name: plate.order.name,
    occasion: plate.occasion,
    status: progress.status(plate),
    agreed_lines: plate.fields.count(field => plate.line(field).is_agreed()),
    all_lines: plate.fields.size,
    waiting_for: [first, second].filter(it => it.is_awaited).map(it => it.name).join(" and "),
    firing_day: plate.order.firing_day,
    is_late: plate.stage is :open | :locked and plate.order.firing_day is some(day) and day < today,
  }
}

pub data Overview {
  id: Text,
  revision: Int,
  occasion: Occasion,
  details: Details,
  status: Status,
  first: Speller,
  second: Speller,
  lines: List<ShownLine>,
}

export query get(painter: Staff, db: State, id: Text) -> Overview {
  plate = access.studio_plate(db, painter, id)
  Overview {
    id,
    revision: plate.revision,
    occasion: plate.occasion,
    details: Details(plate),
    status: progress.status(plate),
    first: progress.speller(db, id, plate, plate.spellers.first),
    second: progress.speller(db, id, plate, plate.spellers.second),
    lines: progress.shown_lines(db, plate),
  }
}
