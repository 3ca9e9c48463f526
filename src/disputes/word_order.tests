// Words in another order, with anything between them and any other slip.
import ./differences { Difference }
import ./words { of_words }

fn check(first: Str, second: Str, expected: [Difference]) {
  wanted = Difference.all.filter(it => expected.has(it))
  expect (first, second, of_words(first, second).differences) == (first, second, wanted)
  expect (second, first, of_words(second, first).differences) == (second, first, wanted)
}

test "the same words in another order are said to be just that" {
  check("Jan Piet", "Piet Jan", [:word_order])
  expect Difference.word_order.note == "The words are in another order."
}

test "a hyphen or a comma ends a word, and isn't named if it has only moved with the order" {
  check("Jansen-de Vries", "de Vries-Jansen", [:word_order])
  check("Anna, Maria", "Maria, Anna", [:word_order])
  check("Anne-Marie", "Marie-Anne", [:word_order])
  expect of_words("Anne-Marie", "Marie Anne").differences == [:word_order, :punctuation]
  expect of_words("Anne-Marie Louise", "Anne Marie-Louise").differences == [:punctuation]
}

test "a family name's small words are in another order only if they've moved" {
  check("van der Berg", "Berg, van der", [:word_order, :punctuation])
  check("van der Berg", "Vanderberg", [:capital, :space])
  check("Daan en Renée", "Renée en Daan", [:word_order])
}

test "the order of the words that both have is named, though another word differs" {
  expect of_words("Anna Maria Sofia", "Maria Anna Sophia").differences
    == [:word_order, :extra_letter, :letter]
  expect of_words("Anna Maria Sofia", "Anna Maria Sophia").differences == [:extra_letter, :letter]
}

test "a slip in words that have moved is named beside their order" {
  expect of_words("Jan Piet", "piet Jan").differences == [:word_order, :capital]
  expect of_words("Jan Piet", "Piet  Jan").differences == [:word_order, :space]
  expect of_words("Jan Anne-Marie", "Anne–Marie Jan").keys == ["-"]
  expect of_words("de Vries de Wit", "De Vries de Wit").differences == [:capital]
}

test "a word that only one has is named as it would be without the order" {
  check("Anna Maria", "Sofia Maria Anna", [:word_order, :space, :extra_letter])
  check("Anna-Maria", "Maria-Anna-Sofia", [:word_order, :punctuation, :extra_letter])
}

test "a hyphen that has moved by itself is named beside the order" {
  check("Anne-Marie Louise de Wit", "Anne Marie-Louise Wit de", [:word_order, :punctuation])
  check("Anne-Marie Louise Wit", "Wit Anne Marie-Louise", [:word_order, :punctuation])
}

// ## Any words

// Some of these are the same word but for a slip, and any may come twice.
const near_words: [Str] = [
  "Marie", "Thijs", "Hannah", "Anna", "Barbara", "Renée", "Zoë", "Nguye\u{302}\u{303}n", "Sanne",
  "Anne-Marije", "D'Hondt", "Aaron", "Наташа", "שרה", "anna", "Zoe", "’t", "'t", "Maire", "A", "B",
]

test "any words in any other order get just the note on their order" (picks: [(u8, u8); 4]) {
  chosen = picks[..each(2..=4)]
  first = chosen.map(it => near_words[Int(it.0) % near_words.size]).join(" ")
  second = chosen.sorted_by(it => it.1).map(it => near_words[Int(it.0) % near_words.size]).join(" ")
  check(first, second, if first == second { [] } else { [:word_order] })
  expect of_words(first, second).keys.is_empty()
}

const names: [Str] = ["Anna", "de", "Vries", "Zoë", "'t", "שרה", "12", "D'Hondt"]
const joints: [Str] = [" ", "-", ", ", ",", " - ", "–", "\u{a0}", "، "]

// `rank` says where the word goes in the second answer, and `joint` is what comes before it.
data Pick { name: u8, joint: u8, rank: u8 }

fn joined(words: [Text], between: [Text]) -> Text {
  words[0] + List.filled_by(between.size, i => between[i] + words[i + 1]).join("")
}

// Returns some different words, the same in any order, and what's between them.
fn shuffled(picks: [Pick]) -> (List<Text>, List<Text>, List<Text>) {
  var unused = names.map(it => Text(it)), ranked = List<(u8, Text)>()
  for pick in picks {
    ranked.push((pick.rank, unused.remove(Int(pick.name) % unused.size)))
  }

  between = picks[1..].map(pick => Text(joints[Int(pick.joint) % joints.size]))
  (ranked.map(it => it.1), ranked.sorted_by(it => it.0).map(it => it.1), between)
}

test "if the words move and what's between them stays, only the order is named" (picks: [Pick; 5]) {
  (words, moved, between) = shuffled(picks[..each(2..=5)])
  check(
    joined(words, between),
    joined(moved, between),
    if words == moved { [] } else { [:word_order] },
  )
}

test "if two parts change places with their hyphens and commas, only the order is named" (
  picks: [Pick; 5],
) {
  ((words, _, between), at) = (shuffled(picks), each(1..5))
  (front, back) = (joined(words[..at], between[..at - 1]), joined(words[at..], between[at..]))
  check(front + between[at - 1] + back, back + between[at - 1] + front, [:word_order])
}

const other_slips: List<(Text, Text, List<Difference>)> = [
  ("Wit", "wit", [:capital]),
  ("Wít", "Wit", [:accent]),
  ("Wít", "Wi\u{301}t", [:two_accents]),
  ("O'Neil", "O’Neil", [:two_apostrophes]),
  ("O'Neil", "ONeil", [:punctuation]),
  ("Wit", "Witt", [:extra_letter]),
  ("Marie", "Maire", [:swapped_letters]),
  ("Sofia", "Sophia", [:extra_letter, :letter]),
  ("Jo-Lee", "Jo Lee", [:punctuation]),
  ("Jo-Lee", "Jo‐Lee", [:two_hyphens]),
  ("Jo-Lee", "Jolee", [:capital, :punctuation]),
  ("van Dam", "vanDam", [:space]),
  ("van Dam", "van  Dam", [:space]),
  ("van Dam", "vanD am", [:space]),
]

test "a slip in a word that has moved is named as it would be alone" (picks: [Pick; 3]) {
  (words, moved, _) = shuffled(picks)
  if words == moved { return }
  (from, to) = (each(0..=3), each(0..=3))
  for (meant, slip, kinds) in other_slips {
    var first = copy words, second = copy moved
    first.insert(from, meant)
    second.insert(to, slip)
    check(first.join(" "), second.join(" "), kinds + [:word_order])
  }
}

test "leaving words out is no change of order, even if some are equal" (picks: [(u8, Bool); 6]) {
  words = picks.map(it => (names[it.0 % 3], it.1))
  (all, kept) =
    (words.map(it => it.0).join(" "), words.filter(it => it.1).map(it => it.0).join(" "))
  expect not of_words(all, kept).differences.has(:word_order)
  expect not of_words(kept, all).differences.has(:word_order)
}
