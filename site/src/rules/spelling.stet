// Spots words that are spelled like a divine name, so that one that the examiner has overlooked
// isn't erased. Spelling can't settle it: in the mezuzah, אל means "to", and one אלהים means other
// gods.
import unicode

// These include the stand-ins that people type to avoid writing a name out.
const names = [
  "יהוה",
  "אדני",
  "אדוני",
  "אהיה",
  "שדי",
  "צבאות",
  "אלוה",
  "אל",
  "אלי",
  "יקוק",
  "ידוד",
  "יי",
  "ייי",
  "\u{5f2}",
  "\u{5ef}",
]

// After a prefix, these would be everyday words, such as לה. For יה, that's only so after ה.
const bare_names = ["יה", "ה", "ד", "god", "lord", "gd", "lrd"]

// These take endings, as in אלהים and אלהיכם.
const stems = ["אלהי", "אלוהי", "אלקי", "אלוקי"]
const endings = ["", "ם", "ך", "ו", "ה", "נו", "כם", "כן", "הם", "הן"]

const prefixes = ["ו", "ה", "ב", "כ", "ל", "מ", "ש"]

// A name that's cut up is looked for among this many letters, which is the longest spelling with
// five prefixes.
pub const most_cut_letters = 12

pub fn looks_like_name(word: Str) -> Bool {
  claim result
    == (is_whole_name(word) or word.contains("יהוה") or any stem in stems { word.contains(stem) })

  // No everyday word has these letters in a row, so this finds a name where a space is missing.
  is_whole_name(word) or word.contains("יהוה") or stems.any(stem => word.contains(stem))
}

// Whether these letters spell a name, with its prefixes and its ending, and nothing more.
pub fn is_whole_name(word: Str) -> Bool {
  claim result == (bare_names.has(unicode.lower(word)) or is_prefixed_name(word))

  if bare_names.has(unicode.lower(word)) { return true }

  var rest = word
  while not is_listed(rest) {
    prefix = prefixes.first_where(it => rest.starts_with(it)) else return false
    rest = rest[prefix.size..]
    if rest == "יה" and prefix != "ה" { return true }
  }

  true
}

// Whether these words spell one name between them. People type א-להים to avoid writing a name out,
// and the hyphen is read as a space.
pub fn is_cut_name(words: Str) -> Bool {
  (first, some(others)) = words.replace("\n", " ").cut(' ') else return false
  rest = others.replace(" ", "")

  // In לו יהוה, the first word is no part of the name, though it has only the letters of prefixes.
  is_neighbor = is_only_prefixes(first) and is_whole_name(rest)
  is_whole_name("{first}{rest}") and not is_neighbor
}

// Whether these letters stand for a name when a geresh follows them, as in לה׳.
pub fn is_abbreviation(word: Str) -> Bool {
  before = word.strip_suffix("ה") else word.strip_suffix("ד") else return false
  is_only_prefixes(before)
}

fn is_only_prefixes(letters: Str) -> Bool { letters.chars.list().all(it => prefixes.has("{it}")) }

fn is_listed(word: Str) -> Bool {
  names.has(word) or stems.any(stem => word.strip_prefix(stem) is some(rest) and endings.has(rest))
}

// A listed spelling after any number of prefixes, or יה after some that don't end with ה.
spec fn is_prefixed_name(word: Str) -> Bool {
  decreases word.size

  is_listed(word) or any prefix in prefixes {
    word.starts_with(prefix)
      and (is_prefixed_name(word[prefix.size..]) or (word[prefix.size..] == "יה" and prefix != "ה"))
  }
}

expect looks_like_name(
  each("יהוה", "ליהוה", "ובאלהיכם", "אלהים", "אל", "שדי", "יה", "אלקינו", "Lord")
)

expect looks_like_name(each("אתיהוהאחד", "נשבעאלהינו", "אלהיךבכל"))
expect not looks_like_name(each("והיה", "יהיה", "ישראל", "האלה", "אלה", "בשדך", "מה", "ו", ""))

expect is_cut_name(each("א להים", "לא להים", "אה יה", "וש די", "י ה\nו ה", "L rd"))
expect not is_cut_name(each("לו יהוה", "משה אל", "ה אלקינו", "יהוה אחד", "יהוה"))

// The full spelling of אדני, and the single characters for two yods and for three.
expect looks_like_name(each("אדוני", "ל\u{5f2}", "\u{5ef}"))

expect looks_like_name(each("ביה", "ליה", "וביה"))
expect not looks_like_name(each("היה", "שהיה"))
