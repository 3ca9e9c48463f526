// Starting a plate, and changing its order.
import calls { Edit }
import time
import tzdata
import server/backend { After, Staff, Tx }
import ../share/dates { DateStyle }
import ../share/occasions { Occasion }
import ./access
import ./account_mail
import ./asking { Contact }
import ./choosing { NewLine }
import ./events { Happening }
import ./history
import ./notices
import ./plate { Message, Order, OrderName, Plate, Spellers }
import ./state { State }

// What the painter says about a plate herself, and can change later.
pub data Details {
  name: OrderName,
  message: Message,
  firing_day: time.Date? = none,
  date_style: DateStyle = :dutch,
}

pub fn Details.new(plate: Plate) -> Details {
  Order { name, message, firing_day } = plate.order
  Details { name, message, firing_day, date_style: plate.date_style }
}

fn Details.order(self) -> Order {
  Order { name: @name, message: @message, firing_day: @firing_day }
}

pub data NewPlate {
  occasion: Occasion = :birth,
  details: Details,
  first: Contact,
  second: Contact,
  lines: List<NewLine> = [],
}

// Returns the plate's id. Checking the mail settings needs a port, which a transaction can't use,
// so the transaction is NewPlate's `save`.
export mutation start(_: Staff, plate: NewPlate) -> After<NewPlate, Text> {
  account_mail.check_can_send()
  After(plate)
}

NewPlate is backend.Change {
  fn save(self, painter: Staff, edit db: State, edit tx: Tx) -> Text {
    check_firing_day(@details.firing_day, tx.now, "details.firing_day")
    first = asking.ask(edit db, edit tx, painter, @first, "first.email")
    second = asking.ask(edit db, edit tx, painter, @second, "second.email")
    asking.check_account(tx, first, "first.email")
    asking.check_account(tx, second, "second.email")
    if first == second {
      fail calls.invalid("Ask two different people.", field: "second.email")
    }

    id = tx.new_id()
    var plate = Plate {
      occasion: @occasion,
      date_style: @details.date_style,
      order: @details.order(),
      painter_id: painter.id,
      spellers: Spellers { first, second },
    }

    added = choosing.append(edit plate, @lines)
    db.plates.insert(id, plate)
    started: Happening = :started(history.person(db, tx, first), history.person(db, tx, second))
    history.record(edit db, edit tx, id, started)
    if not added.is_empty() { history.record(edit db, edit tx, id, :added(added)) }
    notices.tell_relatives(edit tx, id, plate, :your_turn)
    id
  }
}

export mutation change(
  painter: Staff,
  edit db: State,
  edit tx: Tx,
  id: Text,
  edited: Edit<Details>,
) -> Details {
  var plate = access.plate_to_manage(db, painter, tx, id)
  if plate.stage != :locked { plate.check_open() }
  details = edited.over(Details(plate))
  if details.firing_day != plate.order.firing_day {
    check_firing_day(details.firing_day, tx.now, "firing_day")
  }

  if details.date_style != plate.date_style {
    if plate.stage == :locked {
      fail calls.invalid("The inscription is locked, and so is its date.", field: "date_style")
    }

    plate.date_style = details.date_style
    plate.revision += 1
    history.record(edit db, edit tx, id, :restyled)
  }

  plate.order = details.order()
  db.plates.put(id, plate)
  details
}

fn check_firing_day(day: time.Date?, now: Moment, field: Str) {
  if day is some(chosen) and chosen < studio_day(now) {
    fail calls.invalid("That day has already passed.", field: field)
  }
}

// The date on the studio's calendar.
pub fn studio_day(now: Moment) -> time.Date {
  tzdata.load("Europe/Amsterdam")?.to_local(now).date else panic("the zone is built in")
}
