// A fragment of bone, which goes by the letter that's inked on it.
import json { Json }

pub const max_fragments = 26

// A fragment's place in the alphabet.
pub type Id = Int where 0 <= it < max_fragments

// A place on the drawing of the bone.
pub data Spot { x: Int, y: Int } where 0 <= x <= 1000 and 0 <= y <= 300
pub Spot is Json

pub data Fragment { name: Text, spot: Spot }
pub Fragment is Json

pub fn letter(id: Id) -> Text { "{Char(u8(65 + id))}" }

// Names fragments that are joined, as in "A+B+D".
pub fn letters(ids: [Id]) -> Text { ids.sorted().map(letter).join("+") }

pub fn are_the_same(these: [Id], those: [Id]) -> Bool {
  claim result == is_permutation(these, those)

  these.sorted() == those.sorted()
}

expect letters([25, 0, 3]) == "A+D+Z"
