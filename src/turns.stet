// Whose turn it is. A relative's form, their emails, the refusals and the painter's screens all go
// by this, so they agree.
import ../share/inscription { Field }
import ./plate { Plate }
import ./sealing { Envelopes }

// The lines that wait for a relative, in the painter's order, and what that asks of them.
pub data Turn { fields: List<Field>, task: Task }

pub type Task = whole_entry | new_lines | retyping

pub fn waits_for(user_id: Str, plate: Plate, envelopes: Envelopes, field: Field) -> Bool {
  plate.stage == :open
    and not plate.line(field).is_agreed()
    and envelopes.get(field)?.owner != user_id
}

// Returns none if no line waits for this relative.
pub fn of(user_id: Str, plate: Plate, envelopes: Envelopes) -> Turn? {
  claim (result is none) == plate.fields.all(it => not waits_for(user_id, plate, envelopes, it))
  claim if result is some(turn) {
    every field: Field {
      turn.fields.has(field)
        == (plate.fields.has(field) and waits_for(user_id, plate, envelopes, field))
    }
  }

  fields = plate.fields.filter(field => waits_for(user_id, plate, envelopes, field))
  if fields.is_empty() { none } else { Turn { task: task_for(fields, plate), fields } }
}

// This stops at the first such line, since the studio's list asks it twice of every plate.
pub fn is_awaited(user_id: Str, plate: Plate, envelopes: Envelopes) -> Bool {
  claim result == (of(user_id, plate, envelopes) is not none)

  plate.fields.any(field => waits_for(user_id, plate, envelopes, field))
}

fn task_for(awaited: [Field], plate: Plate) -> Task {
  if awaited.any(field => plate.line(field).is_to_retype()) { return :retyping }
  if awaited.size == plate.fields.size { :whole_entry } else { :new_lines }
}
