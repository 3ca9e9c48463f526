// The first answer for a line waits in an envelope, which is opened when the second one comes. So
// a line never has more than one envelope. Whose it is isn't a secret, but what's in it is.
import unicode
import server/backend { User }
import server/private_rows { Private }
import server/store
import ../share/inscription { Field }
import ./four_lines { PerField }
import ./plate { Dispute, Line, Spellers }

pub type Envelope = Private<Text>
pub data Envelopes { by_field: Map<Field, Envelope> = Map() }

pub Envelopes is store.Row {
  version = 2
  fn upgrade(take old: PerField<Envelope?>) -> Envelopes {
    var envelopes = Envelopes {}
    for field, envelope in old.by_field() { envelopes.set(field, envelope) }
    envelopes
  }
}

pub fn Envelopes.get(self, field: Field) -> Envelope? {
  // The rules and the code both call this, so only this claim would notice a mistake in it.
  claim (result is not none) == @by_field.has(field)
  claim every other, sealed in @by_field { other != field or identical(result, some(sealed)) }

  @by_field.get(field)
}

pub fn Envelopes.set(edit self, field: Field, take envelope: Envelope?) {
  match take envelope {
    some(sealed) => @by_field[field] = sealed
    none => @by_field.swap_remove(field)
  }
}

// Only signing in makes a User, so this can't be asked for someone else's answer, or by an email.
pub fn own_answer(user: User, envelope: Envelope?) -> Text? {
  claim (result is not none) == (envelope?.owner == user.id)

  sealed = try envelope
  sealed.read(private_rows.read_as(user.id))
}

pub fn own_answers(user: User, fields: [Field], envelopes: Envelopes) -> Map<Field, Text> {
  found = fields.map(field => (field, own_answer(user, envelopes.get(field))))
  Map.of_pairs(found.filter_map(((field, text)) => (field, try text)))
}

pub data Outcome { line: Line, envelope: Envelope? }

// Compares what a relative typed with the other's answer, or seals it if that hasn't come.
pub fn answer(
  spellers: Spellers,
  user_id: Str,
  typed: Str,
  line: Line,
  envelope: Envelope?,
) -> Outcome {
  mine = unicode.trim(typed)
  theirs = envelope?.read(private_rows.read_as(spellers.other(user_id)))
    else return Outcome { line, envelope: Private(user_id, Text(mine)) }

  if mine == theirs { return Outcome { line: :agreed(mine), envelope: none } }

  (first, second) = if user_id == spellers.first { (mine, theirs[..]) } else { (theirs[..], mine) }
  tries = if line is :disputed(earlier) { earlier.tries + 1 } else { 1 }
  Outcome { line: :disputed(Dispute { first, second, tries }), envelope: none }
}

// Returns the envelopes whose authors pass the test.
pub fn kept(envelopes: Envelopes, keeps: fn(Str) -> Bool) -> Envelopes {
  Envelopes { by_field: envelopes.by_field.filter((_, sealed) => keeps(sealed.owner)) }
}
