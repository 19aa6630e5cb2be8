// What the Hebrew letters are called. A letter of another alphabet has no name here.
pub table name_of(letter: Char) -> Str? {
  'א'       => "alef"
  'ב'       => "bet"
  'ג'       => "gimel"
  'ד'       => "dalet"
  'ה'       => "he"
  'ו'       => "vav"
  'ז'       => "zayin"
  'ח'       => "chet"
  'ט'       => "tet"
  'י'       => "yod"
  'כ'       => "kaf"
  'ך'       => "final kaf"
  'ל'       => "lamed"
  'מ'       => "mem"
  'ם'       => "final mem"
  'נ'       => "nun"
  'ן'       => "final nun"
  'ס'       => "samekh"
  'ע'       => "ayin"
  'פ'       => "pe"
  'ף'       => "final pe"
  'צ'       => "tsadi"
  'ץ'       => "final tsadi"
  'ק'       => "qof"
  'ר'       => "resh"
  'ש'       => "shin"
  'ת'       => "tav"
  // Each of these is typed for a name, so a report mustn't print it.
  '\u{5f2}' => "double yod"
  '\u{5ef}' => "triple yod"
  else      => none
}

expect "אבגדהוזחטיכךלמםנןסעפףצץקרשת".chars.list().filter_map(name_of).size == 27
