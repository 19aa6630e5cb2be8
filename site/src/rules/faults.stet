// What can be wrong with a letter, and what a ruling can say to do about it. Nothing here says
// which remedy suits which fault, since only the examiner's rulings do.
import json { Json }
import ./span { Span }

pub table Kind | label: Str         | hint: Str {
  cracked      | "Cracked ink"      | "A break or a flake in a stroke."
  faded        | "Faded ink"        | "The ink has thinned or changed color."
  crowns       | "Missing crowns"   | "The tagin are absent or incomplete."
  touching     | "Touching letters" | "Select both letters. If they’re on two lines, record each."
  stray_ink    | "Stray ink"        | "A blot or a smear. Select every letter that it touches."
  misshapen    | "Misshapen letter" | "It has lost its form, or reads as another letter."
  missing      | "Missing letter"   | "Select the letter that should be there."
  extra        | "Extra letter"     | "Select the letters on both sides of it."
  spacing      | "Faulty spacing"   | "One word reads as two, or two as one."
  hole         | "Hole or tear"     | "Select every letter that it touches."
  other        | "Other fault"      | "Describe it in the note."
}

pub Kind is Json

// Scraping is a touch-up, but it takes ink away, so it counts as erasing.
pub table Remedy | label: Str             | erases: Bool {
  leave          | "Leave as it is"       | false
  add_ink        | "Touch up: add ink"    | false
  scrape         | "Touch up: scrape ink" | true
  rewrite        | "Rewrite, in order"    | true
}

pub Remedy is Json

// A fault's own `ruling` comes before the ruling on its kind.
pub data Fault {
  key number: Int,
  span: Span,
  kind: Kind,
  note: Text = "",
  ruling: Remedy? = none,
  // Each span that it has ever been moved off, once, or none if a change of wording has lost that.
  former: List<Span?> = [],
}

pub Fault is Json

// Which letters it's on, of all those that it has been on. The record knows them by this number,
// since a change of wording shifts their positions. A fault is recorded on site 0.
pub fn Fault.site(self) -> Size { @former.find(@span) else @former.size }

// The letters of one of its sites, unless they've been lost.
pub fn Fault.letters_of(self, site: Size) -> Span? {
  if site == @site() { @span } else { try @former.get(site) }
}

pub fn Fault.moved_to(self, span: Span) -> Fault {
  claim result == Fault { ..self, span, former: result.former }
  claim if span == @span { result == self }

  // It's back on a site that it has had just when it's back on those very letters.
  claim (result.site() == @site()) == (span == @span)
  claim every site in 0..max(@former.size, @site() + 1) {
    result.letters_of(site) == @letters_of(site)
  }

  if span == @span { return self }
  Fault { ..self, span, former: if @former.has(@span) { @former } else { @former + [@span] } }
}
