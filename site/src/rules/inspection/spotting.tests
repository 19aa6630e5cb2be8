import unicode
import ../helpers { inspect, span }
import ../mezuzah

test "twelve words of the mezuzah look like names, and none is protected for the examiner" {
  inspection = inspect(mezuzah.text)
  expect inspection.undecided().map(word => inspection.passage.spell(word)).join(" ")
    == "יהוה אלהינו יהוה יהוה אלהיך אל יהוה אלהיכם אלהים יהוה יהוה יהוה"
  expect inspection.protected.is_empty()
}

test "a name is spotted even if it's first typed across two lines, or without its space" {
  expect inspect("אשר נשבע {each("אלה\nינו", "אל\nהינו", "אלהי\nנו")} לאבתיכם").undecided()
    == [span(7, 13)]
  expect inspect("אשר נשבעאלהינו לאבתיכם").undecided() == [span(3, 13)]
  expect inspect("אף יהו\nה בכם").undecided() == [span(2, 6)]
}

type Prefix = Size where it < 7
type Prefixes = List<Prefix> where it.size <= 5

test "a name is guarded after any prefixes, and only יה after ה isn't" (drawn: Prefixes) {
  before = drawn.map(at => "{"והבכלמש".chars.list()[at]}").join("")
  name = each("יה", "יהוה", "אדני", "אהיה", "שדי", "צבאות", "אלוה", "אל", "אלהים")
  inspection = inspect("אשר {before}{name} נתן")
  word = span(3, inspection.passage.size() - 3)
  expect inspection.names() == if name == "יה" and before.ends_with("ה") { [] } else { [word] }
}

// The word, with this mark after each letter whose bit is set in `cuts`.
fn cut_up(word: Str, cuts: Int, mark: Str) -> Text {
  var typed = ""
  for at, letter in word.chars.list() {
    typed.push_char(letter)
    if (cuts >> at) & 1 == 1 { typed.add(mark) }
  }

  typed
}

test "a name is guarded whole, wherever it's cut up when it's first typed" {
  name = each("יהוה", "אדני", "אהיה", "שדי", "צבאות", "אל", "אלהיך", "אלוהינו", "יקוק", "ייי")
  (prefix, mark) = (each("", "ול"), each("-", " ", ".", "\n"))
  start = 3 + prefix.char_count()
  letters = span(start, start + name.char_count())
  for cuts in 0..1 << letters.size() {
    inspection = inspect("אשר {prefix}{cut_up(name, cuts, mark)} נתן")
    expect inspection.names().any(it => it.covers(letters))
  }
}

test "no space, number or sign in Unicode hides a name, whether it's beside the name or in it" {
  set_time_limit(120s)
  for code in 0..0x110000 {
    char = Char.of(code) else continue
    is_space = unicode.trim("{char}").is_empty()
    if not (is_space or unicode.is_digit(char) or unicode.is_punctuation_or_symbol(char)) {
      continue
    }

    // A sign such as ™ is read as its letters, and a quote belongs to the word that it's in.
    if unicode.nfkd("{char}").chars.list().any(unicode.is_letter) { continue }
    gap = if "'\"’”׳\u{05f4}＇\u{ff02}".contains("{char}") { " " } else { "{char}" }
    inspection = inspect("את{gap}ש{char}די{gap}נתן")
    expect inspection.names() == [span(2, 5)]
  }
}

test "no line break between two of the mezuzah's words makes a name of them" {
  expect inspect(mezuzah.text.replace(" ", "\n")).undecided() == inspect(mezuzah.text).undecided()
}
