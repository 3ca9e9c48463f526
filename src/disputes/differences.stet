// What the page is told of a dispute, and the words for each kind of difference.

pub table Difference | note: Str {
  day_and_month      | "The day and the month are swapped."
  day                | "The day differs."
  month              | "The month differs."
  year               | "The year differs."
  morning_or_evening | "One may have meant the morning, and the other the evening."
  hour               | "The hour differs."
  minutes            | "The minutes differ."
  weight             | "The weight differs."
  length             | "The length differs."
  order              | "The two names are the other way round."
  left_empty         | "One answer is empty."
  word_order         | "The words are in another order."
  swapped_letters    | "Two letters are swapped."
  two_apostrophes    | "The two keyboards made the apostrophe differently."
  two_hyphens        | "The two keyboards made the hyphen differently."
  two_spaces         | "The two keyboards made the space differently."
  two_accents        | "The two keyboards made a letter with an accent differently."
  accent             | "An accent differs."
  capital            | "One has a capital where the other doesn't."
  space              | "The spaces differ."
  punctuation        | "A hyphen, an apostrophe or another sign differs."
  extra_letter       | "One has a letter that the other doesn't."
  letter             | "A letter differs."
  look_alike         | "These only look alike: two keyboards made them in different ways. Type them afresh, without pasting."
  invisible          | "One has an invisible character, which some scripts use to shape a letter. Type them afresh, without pasting."
}

// A character of each answer, as a person would count them. One that's missing is "".
pub data Column { first: Text, second: Text }

// `keys` has each character that the two keyboards made differently, in the form that both can use.
pub data Comparison { columns: List<Column>, differences: List<Difference>, keys: List<Text> = [] }

// In the order in which their notes are shown.
pub fn each_once(found: [Difference]) -> List<Difference> {
  Difference.all.filter(kind => found.has(kind))
}
