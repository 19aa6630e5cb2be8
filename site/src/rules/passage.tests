import unicode
import ./mezuzah

test "the mezuzah has its traditional 713 letters, 170 words and 22 lines" {
  passage = Passage.read(mezuzah.text)
  expect (passage.size(), passage.words().size, passage.lines().size) == (713, 170, 22)
  expect passage.text() == mezuzah.text and passage.is_hebrew()
}

test "points, accents, verse numbers and blank lines are left out" {
  expect Passage.read("4 שְׁמַ֖ע  יִשְׂרָאֵ֑ל׃\r\n\r\n בְּכׇל־לְבָבְךָ֥ \n").text() == "שמע ישראל\nבכל לבבך"
  expect Passage.read("\u{fb2a}מע").text() == "שמע"
}

test "a hyphen or a comma ends a word, so that it can't hide a name" {
  expect Passage.read("אף-יהוה,בכם").text() == "אף יהוה בכם"
}

test "so does a slash, a verse number or a space that has no width" {
  expect Passage.read("את{each("/", "5", "!", "\u{200b}", "\u{2015}")}שדי").text() == "את שדי"
}

test "a word processor's line break or page break ends a line" {
  expect Passage.read("את{each("\u{b}", "\u{c}", "\u{85}")}שדי").text() == "את\nשדי"
}

test "a quote, or a mark of direction, doesn't end a word" {
  expect Passage.read("של{each("\"", "\u{5f4}", "\u{200f}", "\u{34f}")}ם").text() == "שלם"
}

test "a letter is placed by its line, and by its count in that line without the spaces" {
  places = Passage.read("ab c\nde").places()
  expect places.map(it => (it.line, it.letter)) == [(1, 1), (1, 2), (1, 3), (2, 1), (2, 2)]
}

test "a line break also ends a word" {
  passage = Passage.read("ab c\nde")
  expect passage.words().map(word => passage.spell(word)) == ["ab", "c", "de"]
  expect passage.word_at(2) == Span { start: 2, end: 3 }
  expect passage.line_at(2) == Span { start: 0, end: 3 }
}

test "a text needs a letter, and can't have too many" {
  expect Passage.read(" 12 ׃\n") fails Refusal.no_letters
  expect Passage.read("א".repeat(max_letters)).size() == max_letters
  expect Passage.read("א".repeat(max_letters + 1)) fails Refusal.too_long
}

test "a passage reads back from its saved text" (text: Text) {
  passage = Passage.of(characters("א{text}")) catch refusal {
    expect refusal == :too_long and unicode.nfkd(text).char_count() >= max_letters
    return
  }

  expect Passage.from_stand_in(passage.stand_in()) == passage
}

test "every character in Unicode gives letters that read back as themselves" {
  set_time_limit(120s)
  for block in 0..0x110000 by 128 {
    var text = "א"
    for code in block..block + 128 { text.push_char(Char.of(code) else continue) }

    passage = Passage.read(text)
    expect Passage.from_stand_in(passage.stand_in()) == passage
  }
}

test "a word moves to the next line with those after it" {
  passage = Passage.read("a bc d\ne f")
  expect passage.with_word_down(2).text() == "a\nbc d e f"
  expect passage.with_word_down(0).text() == "a bc d e f"
  expect passage.with_word_down(5).text() == "a bc d\ne\nf"
  expect passage.with_word_down(4) == passage
}

test "a word moves to the line above with those before it" {
  passage = Passage.read("a\nbc d e")
  expect passage.with_word_up(1).text() == "a bc\nd e"
  expect passage.with_word_up(4).text() == "a bc d e"
  expect passage.with_word_up(0) == passage
}

test "an abbreviated name is refused even if the space after it is missing" {
  expect Passage.read("שירו\nלה׳שיר") fails :abbreviation(2)
}

table Prefix | typed: Str {
  vav        | "וְ"
  he         | "ה"
  bet        | "\u{fb31}"
  kaf        | "כ"
  lamed      | "לַ"
  mem        | "מ"
  shin       | "ש"
}

// The others end in the same letters, or are only a prefix.
table Stem | typed: Str  | can_abbreviate: Bool {
  he       | "ה"         | true
  dalet    | "ד"         | true
  pointed  | "\u{fb34}"  | true
  marked   | "ה\u{200f}" | true
  you      | "אתה"       | false
  one      | "אחד"       | false
  name     | "יהוה"      | false
  lamed    | "ל"         | false
}

table Sign   | typed: Str | is_geresh: Bool {
  nothing    | ""         | false
  gershayim  | "\u{5f4}"  | false
  accent     | "\u{59c}"  | false
  geresh     | "\u{5f3}"  | true
  apostrophe | "'"        | true
  closing    | "’"        | true
  opening    | "‘"        | true
  modifier   | "\u{2bc}"  | true
  wide       | "\u{ff07}" | true
}

table Divider | typed: Str       | ends_line: Bool {
  space       | " "              | false
  hyphen      | "־"              | false
  quotation   | ": '"            | false
  line        | "\n"             | true
  blank_lines | "\r\n\r\n12\r\n" | true
}

type Prefixes = List<Prefix> where it.size <= 3
type Typing = List<(Prefixes, Stem, Sign, Divider)> where 1 <= it.size <= 6

test "a text is refused just when it abbreviates a name, at the first line that does" (
  typing: Typing,
) {
  var text = "", line = 1, lines = List<Int>()
  for (prefixes, stem, sign, divider) in typing {
    text.add("{prefixes.map(it => it.typed).join("")}{stem.typed}{sign.typed}{divider.typed}")
    if stem.can_abbreviate and sign.is_geresh { lines.push(line) }
    if divider.ends_line { line += 1 }
  }

  if lines.first() is some(first) {
    expect Passage.read(text) fails :abbreviation(first)
  } else {
    expect Passage.read(text).size() > 0
  }
}
