// What can be wrong with a letter, and what a ruling can say to do about it. Nothing here says
// which remedy suits which fault, since only the examiner's rulings do.
import json { Json }
import ./span { Span }

pub table Kind | label: Str         | hint: Str {
  cracked      | "Cracked ink"      | "A break or a flake in a stroke."
  faded        | "Faded ink"        | "The ink has thinned or changed color."
  crowns       | "Missing crowns"   | "The tagin are absent or incomplete."
  touching     | "Touching letters" | "Select both letters. If they’re on two lines, record each."
  stray_ink    | "Stray ink"        | "A blot or a smear. Select every letter that it touches."
  misshapen    | "Misshapen letter" | "It has lost its form, or reads as another letter."
  missing      | "Missing letter"   | "Select the letter that should be there."
  extra        | "Extra letter"     | "Select the letters on both sides of it."
  spacing      | "Faulty spacing"   | "One word reads as two, or two as one."
  hole         | "Hole or tear"     | "Select every letter that it touches."
  other        | "Other fault"      | "Describe it in the note."
}

pub Kind is Json

// Scraping is a touch-up, but it takes ink away, so it counts as erasing.
pub table Remedy | label: Str             | erases: Bool {
  leave          | "Leave as it is"       | false
  add_ink        | "Touch up: add ink"    | false
  scrape         | "Touch up: scrape ink" | true
  rewrite        | "Rewrite, in order"    | true
}

pub Remedy is Json

// A fault's own `ruling` comes before the ruling on its kind.
pub data Fault { key number: Int, span: Span, kind: Kind, note: Text = "", ruling: Remedy? = none }
pub Fault is Json
