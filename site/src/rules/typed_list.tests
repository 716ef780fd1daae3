import ./manual { steps_of }
import ./notation { read_specimen, spelled }
import ./sample { femur }
import ./wording

fn read_on(work: Bench, text: Str) -> Text {
  spelled(read_letters(text, work)) catch mistake { wording.refusal(mistake) }
}

fn read_on_sample(text: Str) -> Text { read_on(femur(), text) }

test read_on_sample {
  "d, f, e, g, h" => "DFEGH"
  "F+G+E"         => "FGE"
  "KjI"           => "KJI"
  "+a,, k +"      => "AK"
  ""              => ""
  " , "           => ""
  "D F Z"         => "No fragment has the letter Z."
  "l"             => "No fragment has the letter L."
  "D F d"         => "D is typed twice."
  "D 4 Z"         => "“4” isn't a letter from A to Z."
  // The first mistake is the one that's named, whatever its kind.
  "Z 4 D D"       => "No fragment has the letter Z."
  "D E e d Z"     => "E is typed twice."
  "D Z d"         => "No fragment has the letter Z."
  // These are next to the letters in ASCII.
  "@"             => "“@” isn't a letter from A to Z."
  "["             => "“[” isn't a letter from A to Z."
  "`"             => "“`” isn't a letter from A to Z."
  "\{"            => "“\{” isn't a letter from A to Z."
  // These can't be seen, look like a letter, or take several bytes.
  "A\tB"          => "“\t” (U+0009) isn't a letter from A to Z."
  "A\u{a0}B"      => "“\u{a0}” (U+00A0) isn't a letter from A to Z."
  "\u{212a}"      => "“\u{212a}” (U+212A) isn't a letter from A to Z."
  "é"             => "“é” (U+00E9) isn't a letter from A to Z."
  "A🦴"           => "“🦴” (U+1F9B4) isn't a letter from A to Z."
}

// A, B and C are one piece, though A is glued to C only through B.
fn read_on_glued(text: Str) -> Text {
  var work = read_specimen("ABCD|", "AB BC CD")
  for step in steps_of(work.plan)[..2] { work.mark_glued(step) }
  read_on(work, text)
}

test read_on_glued {
  "D"    => "D"
  "CDAB" => "CDAB"
  "D c"  => "C is glued to A and B. Type the whole piece, or dissolve the join first."
  "BA"   => "B is glued to C. Type the whole piece, or dissolve the join first."
  "A 4"  => "“4” isn't a letter from A to Z."
}

test "every letter of the alphabet is read, in either case" {
  alphabet = "ZYXWVUTSRQPONMLKJIHGFEDCBA"
  work = read_specimen("|{alphabet}", "")
  expect read_on(work, alphabet) == alphabet and read_on(work, alphabet.lower_ascii()) == alphabet
}
