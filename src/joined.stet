// Joined words, such as rc3, which are ASCII letters followed by digits and nothing else.
import ./versions

const ascii_letters = ascii_set_where(c => c.is_letter())

pub data Joined { letters: Str, digits: Str }

pub spec fn leading_letters(word: [u8]) -> [u8] {
  word[..word.find_where(c => c is not 'A'..='Z' | 'a'..='z') else word.size]
}

pub spec fn after_letters(word: [u8]) -> [u8] { word[leading_letters(word).size..] }

pub spec fn all_digits(text: [u8]) -> Bool {
  every c in text { '0' <= c <= '9' }
}

pub spec fn is_joined(word: [u8]) -> Bool {
  0 < leading_letters(word).size < word.size and all_digits(after_letters(word))
}

pub fn split(word: Str) -> Joined? {
  claim (result is not none) == is_joined(word)
  claim if result is some(parts) {
    parts.letters == leading_letters(word) and parts.digits == after_letters(word)
  }

  end = word.skip(0, ascii_letters)
  if end == 0 or not versions.is_digits(word[end..]) { return none }
  Joined { letters: word[..end], digits: word[end..] }
}
