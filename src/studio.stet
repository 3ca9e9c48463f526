// What a painter sees of the studio's plates.
import fields
import time
import server/backend { Now, Staff }
import ../share/inscription { Field }
import ../share/occasions { Occasion }
import ../share/rare_letters
import ./access
import ./orders { Details }
import ./plate { Plate }
import ./progress { Speller, ShownLine, Status }
import ./state { State }

pub data Summary {
  key id: Text,
  name: Text,
  occasion: Occasion,
  status: Status,
  agreed_lines: Int,
  all_lines: Int,
  waiting_for: Text,
  firing_day: time.Date?,
  is_late: Bool,
  // The page searches this as well as the columns, and never shows it.
  search_text: Text,
}

pub Summary is fields.Fields

export query list(painter: Staff, db: State, now: Now) -> List<Summary> {
  // The page only searches these rows, so a painter can't find a plate that she spells.
  claim if succeeds {
    every row in result {
      db.plates.row(row.id) is some(saved)
        and painter.id != saved.spellers.first
        and painter.id != saved.spellers.second
    }
  }

  today = orders.studio_day(now)
  access.studio_plates(db, painter).map(((id, plate)) => summary(db, id, plate, today))
}

pub fn summary(db: State, id: Str, plate: Plate, today: time.Date) -> Summary {
  envelopes = db.envelopes_of(id)
  first = progress.speller(db, plate, envelopes, plate.spellers.first)
  second = progress.speller(db, plate, envelopes, plate.spellers.second)
  Summary {
    id,
    name: plate.order.name,
    occasion: plate.occasion,
    status: progress.status(plate),
    agreed_lines: plate.fields.count(field => plate.line(field).is_agreed()),
    all_lines: plate.fields.size,
    waiting_for: [first, second].filter(it => it.is_awaited).map(it => it.name).join(" and "),
    firing_day: plate.order.firing_day,
    is_late: plate.stage is :open | :locked and plate.order.firing_day is some(day) and day < today,
    search_text: search_text(db, plate),
  }
}

// No word of a search has a space in it, so none can run from one line or name into the next.
fn search_text(db: State, plate: Plate) -> Text {
  // The table only knows the occasion by its name in the code, and not by the title that's shown.
  headings = [Text(plate.order.name), Text(plate.occasion.title)]
  parts = headings + relatives_names(db, plate) + spellings(plate)
  rare_letters.fold(parts.join(" "))
}

// Someone whose invitation was deleted no longer has a name to be found by.
fn relatives_names(db: State, plate: Plate) -> List<Text> {
  claim every name: Text {
    result.has(name)
      == (db.names.row(plate.spellers.first) == name or db.names.row(plate.spellers.second) == name)
  }

  [plate.spellers.first, plate.spellers.second].filter_map(user_id => db.names.get(user_id))
}

// The answers that were last compared for each line of words. A sealed answer mustn't be searched,
// since a painter could read it by trying one letter after another.
fn spellings(plate: Plate) -> List<Text> {
  claim every text: Text {
    result.has(text) == any field in plate.fields { is_spelled(plate, field, text) }
  }

  plate.fields
    .filter(field => field.kind() == :words)
    .flat_map(field => plate.line(field).answers())
}

spec fn is_spelled(plate: Plate, field: Field, text: Str) -> Bool {
  is_words = match field {
    :first_name | :second_name | :place => true
    :date => false
    :extra(extra) => extra.kind == :words
  }

  is_words and match plate.line(field) {
    :blank => false
    :agreed(agreed) => text == agreed
    :disputed(dispute) => text == dispute.first or text == dispute.second
    :reopened(doubt) => text == doubt.text
  }
}

pub data Overview {
  id: Text,
  revision: Int,
  occasion: Occasion,
  details: Details,
  status: Status,
  first: Speller,
  second: Speller,
  lines: List<ShownLine>,
}

export query get(painter: Staff, db: State, id: Text) -> Overview {
  plate = access.studio_plate(db, painter, id)
  envelopes = db.envelopes_of(id)
  Overview {
    id,
    revision: plate.revision,
    occasion: plate.occasion,
    details: Details(plate),
    status: progress.status(plate),
    first: progress.speller(db, plate, envelopes, plate.spellers.first),
    second: progress.speller(db, plate, envelopes, plate.spellers.second),
    lines: progress.shown_lines(db, plate),
  }
}
