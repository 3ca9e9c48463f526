// Finds words that have moved, so that the rest of two answers can be compared without that.
import unicode
import ./alignment
import ./slips { bare_letters, Pair }

// If the words that both answers have are in another order, returns the parts to compare: each word
// with its counterpart, the words that have none, and what's between them.
pub fn put_back(first: Str, second: Str) -> List<Pair>? {
  (upper, lower) = (Split(first), Split(second))
  partners = partners_of(upper, lower)
  is_same_words = upper.words != lower.words and upper.words.sorted() == lower.words.sorted()
  if not is_same_words and most_in_order(upper.keys, lower.keys) == partners.size { return none }

  words = partners.map((i, j) => Pair { first: upper.words[i], second: lower.words[j] })
  words + [unmatched_words(upper, lower, partners)] + paired_joints(upper, lower, partners)
}

// A joint is the spaces, hyphens and commas before a word, and there's one more after the last.
// Two words are taken to be the same one if they have the same key.
type Split { words: List<Text>, keys: List<Text>, joints: List<Text> }

fn Split.new(answer: Str) -> Split {
  var words = List<Text>(), joints = List<Text>(), rest = answer
  loop {
    (joint, after) = unicode.split_prefix_where(rest, ends_a_word)
    joints.push(joint)
    if after.is_empty() {
      return Split { keys: words.map(it => key_of(it)), words, joints }
    }

    (word, later) = unicode.split_prefix_where(after, it => not ends_a_word(it))
    words.push(word)
    rest = later
  }
}

fn ends_a_word(character: Char) -> Bool {
  character.is_space()
    or unicode.category(character) == :dash_punctuation
    or character is ',' | '\u{60c}' | '\u{3001}' | '\u{ff0c}'  // Arabic and CJK have their own.
}

// A word such as & has no letters to go by.
fn key_of(word: Str) -> Text {
  letters = bare_letters(word)
  if letters.is_empty() { word } else { letters }
}

// From a word's place in the upper answer to its counterpart's in the lower.
type Partners = Map<Size, Size>

// Of equal words, those that are spelled most alike go together, and then the first with the first.
fn partners_of(upper: Split, lower: Split) -> Partners {
  var candidates = List<(Int, Size, Size)>()
  for i, word in upper.words {
    for j, other in lower.words {
      if upper.keys[i] == lower.keys[j] { candidates.push((slips.between(word, other), i, j)) }
    }
  }

  var partners = Partners()
  for (_, i, j) in candidates.sorted() {
    if not partners.has(i) and not partners.values().has(j) { partners[i] = j }
  }

  partners
}

// The most keys that can be picked from both lists in the same order.
fn most_in_order(upper: [Text], lower: [Text]) -> Int {
  var most = List.filled(upper.size + 1, List.filled(lower.size + 1, 0))
  for i, key in upper {
    for j, other in lower {
      most[i + 1][j + 1] = if key == other {
        most[i][j] + 1
      } else {
        max(most[i][j + 1], most[i + 1][j])
      }
    }
  }

  most[upper.size][lower.size]
}

// These are compared as one text, since a word in one answer may be two in the other.
fn unmatched_words(upper: Split, lower: Split, partners: Partners) -> Pair {
  (first, second) = (without(upper.words, partners.keys()), without(lower.words, partners.values()))

  // If one has more words, the joints already show what it has between them.
  between = if first.size == second.size { " " } else { "" }
  Pair { first: first.join(between), second: second.join(between) }
}

// The joints have either stayed where they were or moved with the words, whichever explains more.
fn paired_joints(upper: Split, lower: Split, partners: Partners) -> List<Pair> {
  moved = moved_joints(upper, lower, partners)
  if upper.joints.size != lower.joints.size { return moved }
  stayed = List.filled_by(upper.joints.size, at => Pair {
    first: upper.joints[at],
    second: lower.joints[at],
  })

  if all_slips(stayed) < all_slips(moved) { stayed } else { moved }
}

fn all_slips(parts: [Pair]) -> Int { parts.sum(it => slips.between(it.first, it.second)) }

// Two words that are still neighbors should have the same joint. The rest may have gone anywhere.
fn moved_joints(upper: Split, lower: Split, partners: Partners) -> List<Pair> {
  var kept = Partners()
  for i, j in partners {
    if partners.get(i + 1) == j + 1 { kept[i + 1] = j + 1 }
  }

  var second = signs_of(without(lower.joints, kept.values())), first = ""
  for sign in signs_of(without(upper.joints, kept.keys())) {
    if second.find(sign) is some(at) { _ = second.remove(at) } else { first.add(sign) }
  }

  kept.map((i, j) => Pair { first: upper.joints[i], second: lower.joints[j] })
    + [Pair { first, second: second.join("") }]
}

// They're sorted so that two keyboards' ways of making one sign will line up.
fn signs_of(joints: [Text]) -> List<Text> {
  alignment.characters(joints.join("")).sorted_by(it => alignment.outline(it))
}

fn without(items: [Text], places: [Size]) -> List<Text> {
  var kept = List<Text>()
  for at, item in items {
    if not places.has(at) { kept.push(item) }
  }

  kept
}
