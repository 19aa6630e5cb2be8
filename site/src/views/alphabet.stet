// The Hebrew letters, drawn after the square script that scribes use, since few devices have such a
// font. They're for finding one's place, and aren't a model of correct letter forms.

// A letter's roof is at y = 0, and its base at y = 30. `broad` is the outline of the quill's broad
// strokes, and `fine` has its hairlines. `crown` is the x of the three tagin, if it has them.
data Shape { width: Int, broad: Text, fine: Text, crown: Int? }

fn shape(width: Int, broad: Str, fine: Str = "", crown: Int? = none) -> Shape {
  Shape { width, broad, fine, crown }
}

fn shape_of(letter: Char) -> Shape? {
  match letter {
    'א' => shape(
      29,
      "M3-1L28 22L26 31L0 8ZM18 0H25Q28 0 28 4V8H17ZM2 23H11L10 30H0Z",
      "M23 8L19 16M8 14Q4 18 6 24",
    )
    'ב' => shape(28, "M2-4L4 0H22Q25 0 25 3V21H28L27 30H0L1 21H22V9H1Z")
    'ג' => shape(
      18,
      "M5 0H16L15 9H13Q14 20 18 29L15 32Q12 22 10 9H4ZM1 22H8L7 30H0Z",
      "M7 25L13 20",
      crown: 10,
    )
    'ד' => shape(28, "M2-4L4 0H28L27 9H23L24 31L21 29L20 9H1Z")
    'ה' => shape(28, "M2-4L4 0H27V9H26V31L23 29V9H1ZM4 16H7Q6 22 9 24L8 30H2Q4 24 4 16Z")
    'ו' => shape(12, "M1-1L2 0H7Q12 0 12 6V26L9 31V11Q9 9 7 9H0Z")
    'ז' => shape(13, "M1 0H13L12 9H7Q10 18 9 24L6 31Q4 20 5 9H0Z", crown: 7)
    'ח' => shape(
      29,
      "M1 0H12L11 9H7Q9 18 8 24L5 31Q4 20 5 9H0ZM17 0H24Q29 0 29 6V26L26 31V11Q26 9 24 9H16Z",
      "M9 1L14-7L20 1M2 1V-5",
    )
    'ט' => shape(
      29,
      "M1 0H11L10 9H0ZM4 21H20Q26 21 26 14Q26 9 22 9Q18 9 17 16L15 15Q14 0 22 0Q29 0 29 13Q29 30 17 30H6Z",
      "M5 9V22",
      crown: 6,
    )
    'י' => shape(12, "M1-3L3 0H8Q12 0 12 5V10Q12 15 8 18L9 9H2L0 11Z")
    'כ' => shape(26, "M2-1L3 0H14Q26 0 26 14V16Q26 30 14 30H0L1 21H16Q23 21 23 15Q23 9 16 9H1Z")
    'ך' => shape(22, "M2-1L3 0H13Q22 0 22 10V43L19 47V14Q19 9 14 9H1Z")
    'ל' => shape(
      26,
      "M2 0H17Q26 0 26 10Q26 30 12 30H7L8 22H14Q23 22 23 13Q23 9 18 9H1ZM-2-18H2Q4-18 4-15V-11H-3Z",
      "M3 1V-12",
    )
    'מ' => shape(
      30,
      "M13 7Q14 0 20 0H22Q29 0 29 10V30H11L12 21H26V13Q26 9 22 9H13ZM1 0H6Q9 0 9 4V9H0Z",
      "M8 8L14 5M8 8Q6 18 3 29",
    )
    'ם' => shape(27, "M1-1L2 0H19Q27 0 27 9V30H3V9H0ZM6 9V21H24V13Q24 9 20 9Z")
    'נ' => shape(17, "M5 0H16L15 9H4ZM1 21H16V26Q16 30 12 30H0Z", "M10 9Q14 14 15 22", crown: 10)
    'ן' => shape(13, "M1 0H13L12 9H7Q9 24 9 40L6 47Q4 24 5 9H0Z", crown: 7)
    'ס' => shape(
      28,
      "M1-1L2 0H17Q28 0 28 14Q28 30 15 30Q3 30 3 16V9H0ZM6 9V14Q6 21 14 21H17Q25 21 25 14Q25 9 18 9Z",
    )
    'ע' => shape(
      28,
      "M18 0H24Q28 0 28 4V9H17ZM3 0H13L12 9H2ZM25 18Q23 29 14 31L-1 35L1 27L14 23Q22 21 25 18Z",
      "M27 8Q26 18 22 23M8 9L11 24",
      crown: 8,
    )
    'פ' => shape(
      28,
      "M4 0H16Q28 0 28 14V16Q28 30 16 30H0L1 22H18Q25 22 25 15Q25 8 17 8H6V12H13L12 18H2Q3 8 4 0Z",
    )
    'ף' => shape(26, "M3 0H16Q26 0 26 11V43L23 47V14Q23 8 16 8H5V13H12L11 20H1Q2 8 3 0Z")
    'צ' => shape(
      28,
      "M2 0H12L11 9H1ZM1 21H23Q26 21 26 25V30H0ZM18 0H25Q28 0 28 4V9H17Z",
      "M7 9Q12 16 24 22M23 9Q21 15 16 17",
      crown: 7,
    )
    'ץ' => shape(
      26,
      "M1 0H12L11 9H7Q9 24 9 40L6 47Q4 24 5 9H0ZM17 0H23Q26 0 26 4V9H16Z",
      "M22 9Q19 19 8 23",
      crown: 6,
    )
    'ק' => shape(
      27,
      "M2-4L4 0H19Q27 0 27 9Q27 26 17 28H12L13 21H18Q24 20 24 13Q24 9 19 9H1ZM3 15H7V43L4 47Z",
    )
    'ר' => shape(26, "M2-1L3 0H16Q26 0 26 11V27L23 31V14Q23 9 17 9H1Z")
    'ש' => shape(
      36,
      "M1 0H10L9 9H0ZM14 0H20Q23 0 23 4V9H13ZM27 0H32Q36 0 36 4V9Q33 28 7 31V26Q29 22 33 9H26Z",
      "M4 9L8 29M20 9Q18 19 9 25",
      crown: 5,
    )
    'ת' => shape(29, "M4-1L5 0H28V27L25 31V9H3ZM1 21H12V26Q12 30 8 30H0Z", "M9 9Q10 16 11 22")
    else => none
  }
}

// The room that's left on each side of a letter.
const margin = 3

// A letter of another alphabet is set in the device's font, in a box this wide.
const plain_width = 28

// How many of the drawing's units make an em.
pub const units_per_em = 50.0

pub fn width_of(letter: Char) -> Int { (shape_of(letter)?.width else plain_width) + 2 * margin }

pub view Glyph(letter: Char) {
  <svg class="glyph" viewBox="{-margin} -19 {width_of(letter)} 68" aria-hidden="true">
    if shape_of(letter) is some(drawn) {
      <path class="broad" d={drawn.broad}/>
      <path class="fine" d={drawn.fine}/>
      if drawn.crown is some(x) {
        <path class="crown" d="M{x} 0v-9m-3 9l-2-7m8 7l2-7"/>
      }
    } else {
      <text x={plain_width / 2} y="30">"{letter}"</text>
    }
  </svg>
}
