// Says how a line's two answers differ. This folder only explains a dispute. Whether there is one
// is decided in sealing.stet.
import ../../share/inscription { Field, Kind }
import ../plate { Dispute, Plate }
import ./differences { Comparison }
import ./name_order
import ./numbers
import ./words { of_words }

pub fn explain(plate: Plate, field: Field, dispute: Dispute) -> Comparison {
  name_order.of_name(plate, field) else of_answers(field.kind(), dispute.first, dispute.second)
}

pub fn of_answers(kind: Kind, first: Str, second: Str) -> Comparison {
  // A missing number is explained as missing words are.
  if first.is_empty() or second.is_empty() { return of_words(first, second) }
  match kind {
    :words => of_words(first, second)
    :date => numbers.of_dates(first, second)
    :time => numbers.of_times(first, second)
    :weight => Comparison { columns: numbers.digit_columns(first, second), differences: [:weight] }
    :length => Comparison { columns: numbers.digit_columns(first, second), differences: [:length] }
  }
}
