import ../../share/inscription { Kind }
import ./explaining { of_answers }
import ./words { marked }

test "a swapped day and month is told from other mistakes in a date" {
  expect of_dates("03-02-2027", "02-03-2027").differences == [:day_and_month]
  expect marked(of_dates("03-02-2027", "02-03-2027")) == ["3/2", "2/3"]
  expect of_dates("01-12-2026", "12-01-2027").differences == [:day_and_month, :year]
  expect of_dates("02-02-2026", "02-02-2027").differences == [:year]
  expect of_dates("03-02-2027", "02-04-2027").differences == [:day, :month]
  expect of_dates("12-02-2027", "21-02-2027").differences == [:day]
}

fn check_answers(kind: Kind, pair: (Str, Str), columns: List<Text>, found: List<Difference>) {
  comparison = of_answers(kind, pair.0, pair.1)
  expect marked(comparison) == columns and comparison.differences == found
  expect of_answers(kind, pair.1, pair.0).differences == found and comparison.keys.is_empty()
}

test "times that are twelve hours apart get only the note on morning and evening" {
  check_answers(:time, ("09:05", "21:05"), ["0/2", "9/1"], [:morning_or_evening])
  check_answers(:time, ("00:30", "12:30"), ["0/1", "0/2"], [:morning_or_evening])
  check_answers(:time, ("09:05", "21:50"), ["0/2", "9/1", "0/5", "5/0"], [:hour, :minutes])
  check_answers(:time, ("09:05", "20:05"), ["0/2", "9/0"], [:hour])
  check_answers(:time, ("09:05", "09:06"), ["5/6"], [:minutes])
}

test "a weight or a length is said to differ, with no word of letters" {
  check_answers(:weight, ("3450", "3540"), ["4/5", "5/4"], [:weight])
  check_answers(:weight, ("950", "3950"), ["/3"], [:weight])
  check_answers(:length, ("50", "50½"), ["/½"], [:length])
  check_answers(:length, ("51", "50½"), ["1/0", "/½"], [:length])
}

test "an empty answer of any kind is just said to be empty" {
  (kind, answer) = each(
    (Kind.words, "Noor"),
    (Kind.date, "05-06-2030"),
    (Kind.time, "09:05"),
    (Kind.weight, "3450"),
    (Kind.length, "50½"),
  )

  check_answers(kind, (answer, ""), characters(answer).map(it => "{it}/"), [:left_empty])
}
