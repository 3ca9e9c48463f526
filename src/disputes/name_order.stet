// Finds two names that are the other way round, as partners or twins may be.
import ../../share/inscription { Field }
import ../plate { Dispute, Plate }
import ./alignment
import ./differences { Comparison, Difference, each_once }
import ./slips { bare_letters, Pair }
import ./words { of_words }

// Returns none unless another line of the plate has this line's two names the other way round. The
// notes and keys then come from each name and its counterpart there.
pub fn of_name(plate: Plate, field: Field) -> Comparison? {
  name = try disputed_name(plate, field)
  others = plate.fields.filter(it => it != field).filter_map(it => disputed_name(plate, it))
  other =
    try others.filter(it => are_other_way_round(name, it)).min_by(it => crosswise_slips(name, it))
  (one, another) = (of_words(name.first, other.second), of_words(other.first, name.second))
  Comparison {
    columns: alignment.columns(name.first, name.second),
    differences: each_once([Difference.order] + one.differences + another.differences),
    keys: one.keys + another.keys.filter(key => not one.keys.has(key)),
  }
}

// Returns none unless this line is for a name, and each relative gave another.
fn disputed_name(plate: Plate, field: Field) -> Pair? {
  if field.kind() != :words or field == :place { return none }
  :disputed(Dispute { first, second, .. }) = plate.line(field) else return none
  if first.is_empty() or second.is_empty() { none } else { Pair { first, second } }
}

fn are_other_way_round(name: Pair, other: Pair) -> Bool {
  (first, second) = (bare_letters(name.first), bare_letters(name.second))
  if first != bare_letters(other.second) or second != bare_letters(other.first) { return false }
  first != second
    or crosswise_slips(name, other)
      < slips.between(name.first, name.second) + slips.between(other.first, other.second)
}

fn crosswise_slips(name: Pair, other: Pair) -> Int {
  slips.between(name.first, other.second) + slips.between(other.first, name.second)
}
