import ./mezuzah

// For each word of the old text, which word of the new one it begins in, or -1 if it isn't
// followed.
fn follow(old_text: Str, new_text: Str) -> List<Int> {
  (before, after) = (Passage.read(old_text), Passage.read(new_text))
  (alignment, new_words) = (Alignment.between(before, after), after.words())
  before.words().map(word => {
    moved = alignment.carry(word) else return -1
    new_words.find_where(it => it.has(moved.start)) else panic("it's in the text")
  })
}

test "a word isn't followed if another copy could as well be the one" {
  expect follow("a lord lord b", "a lord b") == [0, -1, -1, 2]
  expect follow("a lord b", "a lord lord b") == [0, -1, 3]
  expect follow("x a b a b y", "x a b y") == [0, -1, -1, -1, -1, 3]
  expect follow("בכל לבבך ובכל מאדך", "בכל לבבך ובכל נפשך ובכל מאדך") == [0, 1, -1, 5]
}

test "a repeated word needs a neighbor to come with it, and any other word doesn't" {
  expect follow("a the b c the d", "a the b x the y") == [0, 1, 2, -1, -1, -1]
  expect follow("a the b c the d", "a the b x the d") == [0, 1, 2, -1, 4, 5]
  expect follow("a the b", "x the y") == [-1, 1, -1]
}

test "words that are spaced differently are followed through a change elsewhere" {
  expect follow("a b name c d", "x b na\nme c d") == [-1, 1, 2, 4, 5]
  expect follow("a b c name", "x b cname") == [-1, 1, 2, 2]
}

test "misspelling any one word of the mezuzah leaves all of the others followed" {
  words = mezuzah.text.words().list()
  for changed in 0..words.size {
    edited = List.filled_by(words.size, at => if at == changed { "ץץ" } else { words[at] })
    expect follow(mezuzah.text, edited.join(" "))
      == List.filled_by(words.size, at => if at == changed { -1 } else { at })
  }
}

type Word = a | b | ab
type Edits = List<(Word, Bool)> where it.size <= 12

test "deleting or inserting words never takes a word for another copy of it" (edits: Edits) {
  var long = "x", short = "x", kept: List<Int> = [0]
  for index, (word, is_kept) in edits {
    long.add(" {word.name}")
    if is_kept {
      short.add(" {word.name}")
      kept.push(index + 1)
    }
  }

  for from, to in follow(long, short) { expect to == -1 or kept[to] == from }
  for from, to in follow(short, long) { expect to == -1 or kept[from] == to }
}
