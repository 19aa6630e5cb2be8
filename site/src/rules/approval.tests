// Finds anything in a report that might approve the parchment. A list of forbidden words would miss
// the next way to say it, so this lists what a report may say. Think before you add to it.

pub const warning = "This report doesn’t say whether the parchment may be used. Only a rabbi can."

pub const last_question =
  "In light of this report, and of any work that’s done, may the parchment be used?"

pub const caution = "Before erasing anything, check that it holds no divine name. The form knows only the names that were marked or spotted."

// These are the only times that it may speak of the parchment, or of what's allowed or right.
const phrases = [
  warning,
  last_question,
  caution,
  "parchment inspection",
  "Untitled parchment",
  "what should be done with the parchment?",
  "May the letter be added when those after it are already written?",
  "since they may change this work",
  "is right next to a protected name",
  "marked as ordinary. Is that right?",
  "No faults have been recorded. That doesn’t mean that there are none.",
  "This parchment was set aside",
  "The parchment is set aside",
  "Set the parchment aside",
  "On fitness: answered",
  "differs from an earlier answer, which no longer applies",
  "Which remedy applies now?",
  "There may be others.",
  "Places count the text as it should read, without spaces.",
  "and leave the letters that belong at that place",
  "The count differs on the parchment",
]

const vocabulary = """
  a above add adds affected again also and answer answered answers any are as aside asked at away be
  been before beside block but by can changed come correction corrections counted covered cracked
  crowns decision divine does done dot each end entered erase erased erases every extra faded fault
  faults faulty first follows for found from fully goes gold gray has have haven held here hold hole
  if in ink is isn it its kind known lapsed later least leave left letter letters like line lines
  lost make map mark marked misshapen missing moved name names needless needs no none not nothing
  now of on once one only or order ordinary other outcome overlap overridden own part place planned
  proposed protected protection question questions rabbi reach reaches record recorded remedy
  removed repair repaired repairs report rewrite rewriting rewritten ruled ruling rulings runs s
  sacred scrape scraped scraping set should since so spacing spelled starting stays step stray t
  take taken takes taking tear text that the their them there they this to too touch touched
  touching treated undecided up wait was were what when where which while with withdraw without word
  words work would write yet
  """

// A step names a letter of the examiner's text and quotes its word, which scribe.tests checks.
fn without_landmarks(report: Str) -> Text {
  parts = report.split_text(". Letter ").list()
  var rest = "{parts[0]}"
  for part in parts[1..] {
    (landmark, after) = part.cut('.')
    is_landmark = landmark.contains(" in “") or landmark.ends_with("this report doesn’t spell out")
    rest.add(if is_landmark { ". {after else ""}" } else { ". Letter {part}" })
  }

  rest
}

// What the report says beyond that. Any other word of the text itself would be here too.
pub fn unexpected_words(report: Str) -> List<Text> {
  var rest = without_landmarks(report).lower_ascii()
  for phrase in phrases { rest = rest.replace(phrase.lower_ascii(), " ") }
  for mark in "0123456789.,:;?()“”’–-".chars { rest = rest.replace("{mark}", " ") }

  allowed = vocabulary.words().list()
  rest.words().list().filter(word => not allowed.has(word)).map(word => "{word}")
}

test "an approval is found, even one that's made of the report's own words" {
  approval = each("The parchment may be used.", "It is kosher.", "It is right.", "כשר", "✓")
  expect not unexpected_words("{warning} {approval} {last_question}").is_empty()
}
