// Starting a plate, and changing its order.
import calls
import time
import tzdata
import server/backend { After, Staff, Tx }
import ../share/occasions { Occasion }
import ./account_mail
import ./asking { Contact }
import ./plate { Order, Plate, Spellers }
import ./state { State }

pub data NewPlate { occasion: Occasion, order: Order, first: Contact, second: Contact }

// Returns the plate's id. Checking the mail settings needs a port, which a transaction can't use,
// so the transaction is NewPlate's `save`.
export mutation start(_: Staff, plate: NewPlate) -> After<NewPlate, Text> {
  account_mail.check_can_send()
  After(plate)
}

NewPlate is backend.Change {
  fn save(self, painter: Staff, edit db: State, edit tx: Tx) -> Text {
    check_firing_day(@order.firing_day, tx.now, "order.firing_day")
    first = asking.ask(edit db, edit tx, painter, @first, "first.email")
    second = asking.ask(edit db, edit tx, painter, @second, "second.email")
    if first == second {
      fail calls.invalid("Ask two different people.", field: "second.email")
    }

    id = tx.new_id()
    spellers = Spellers { first, second }
    db.plates.insert(id, Plate {
      occasion: @occasion,
      order: @order,
      painter_id: painter.id,
      spellers,
    })

    id
  }
}

fn check_firing_day(day: time.Date?, now: Moment, field: Str) {
  if day is some(chosen) and chosen < studio_day(now) {
    fail calls.invalid("That day has already passed.", field: field)
  }
}

// The date on the studio's calendar.
pub fn studio_day(now: Moment) -> time.Date {
  tzdata.load("Europe/Amsterdam")?.to_local(now).date else panic("the zone is built in")
}
