// What's saved of a plate's history. It only ever has answers that were compared, and never one
// that's sealed.
import ../share/inscription { Field }
import ./plate { Line }

pub data ComparedLine { field: Field, line: Line }

// These hold people's names as they were at the time.
pub type Happening =
  | started(first: Text, second: Text)
  | compared(first: Text, second: Text, lines: List<ComparedLine>)
  | reopened(field: Field, reason: Text)
  | replaced(leaver: Text, newcomer: Text)
  | reminded(relative: Text)
  | restyled
  | locked
  | fired
  | canceled

pub data Event { at: Moment, by: Text, what: Happening }
