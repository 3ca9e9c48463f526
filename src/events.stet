// What's saved of a plate's history. It only ever has answers that were compared, and never one
// that's sealed.
import server/store
import ../share/inscription { Field }
import ./plate { Line }

pub data ComparedLine { field: Field, line: Line }

// Someone as they were at the time. Anyone may take any name, so it's the address that says who.
pub data Person { name: Text, email: Text? }

// The first release saved only the name.
pub Person is store.Row {
  version = 2
  fn upgrade(take name: Text) -> Person { Person { name, email: none } }
}

pub type Happening =
  | started(first: Person, second: Person)
  | compared(first: Person, second: Person, lines: List<ComparedLine>)
  | reopened(field: Field, reason: Text)
  | replaced(leaver: Person, newcomer: Person)
  | reminded(relative: Person)
  | restyled
  | locked
  | fired
  | canceled
  | added(fields: List<Field>)
  | removed(field: Field)
  | reordered(fields: List<Field>)

pub data Event { at: Moment, by: Person, what: Happening }
