// Spots words that are spelled like a divine name, so that one that the examiner has overlooked
// isn't erased. Spelling can't settle it: in the mezuzah, אל means "to", and one אלהים means other
// gods.
import unicode

// These include the stand-ins that people type to avoid writing a name out.
const names = [
  "יהוה", "אדני", "אהיה", "שדי", "צבאות", "אלוה", "אל", "אלי", "יקוק", "ידוד", "יי", "ייי",
]

// After any prefix, these would be everyday words, such as היה.
const bare_names = ["יה", "ה", "ד", "god", "lord"]

// These take endings, as in אלהים and אלהיכם.
const stems = ["אלהי", "אלוהי", "אלקי", "אלוקי"]

const prefixes = ["ו", "ה", "ב", "כ", "ל", "מ", "ש"]

pub fn looks_like_name(word: Str) -> Bool {
  claim result
    == (bare_names.has(unicode.lower(word)) or word.contains("יהוה") or is_prefixed_name(word))

  if bare_names.has(unicode.lower(word)) { return true }

  // No other word has these four letters in a row, so this finds the name where a space is missing.
  if word.contains("יהוה") { return true }

  var rest = word
  while not names.has(rest) and not stems.any(stem => rest.starts_with(stem)) {
    prefix = prefixes.first_where(it => rest.starts_with(it)) else return false
    rest = rest[prefix.size..]
  }

  true
}

// A name or a stem, after any number of prefixes.
spec fn is_prefixed_name(word: Str) -> Bool {
  decreases word.size

  names.has(word) or (any stem in stems { word.starts_with(stem) }) or any prefix in prefixes {
    word.starts_with(prefix) and is_prefixed_name(word[prefix.size..])
  }
}

expect looks_like_name(
  each("יהוה", "ליהוה", "ובאלהיכם", "אלהים", "אל", "שדי", "יה", "אלקינו", "Lord")
)

expect looks_like_name("אתיהוהאחד")
expect not looks_like_name(each("והיה", "יהיה", "ישראל", "האלה", "אלה", "בשדך", "מה", "ו", ""))
