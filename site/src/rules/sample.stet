// The made-up specimen that the page opens with. Its wedge is glued one step too late.
import ./bench { Bench }
import ./fragment { Fragment, Id, Spot }
import ./notes { Trap }

// Each row has the fragment's place on the drawing, and the later letters that it touches.
table Shard | title: Str           | x: Int | y: Int | touches: Str {
  a         | "Femoral head"       | 95     | 75     | "BC"
  b         | "Greater trochanter" | 110    | 195    | "C"
  c         | "Neck"               | 215    | 150    | "D"
  d         | "Upper shaft"        | 400    | 135    | "EF"
  e         | "Mid shaft"          | 530    | 130    | "FGH"
  f         | "Butterfly wedge"    | 467    | 188    | "G"
  g         | "Outer flake"        | 596    | 190    | "H"
  h         | "Lower shaft"        | 672    | 134    | "I"
  i         | "Knee flare"         | 790    | 152    | "JK"
  j         | "Inner condyle"      | 895    | 98     | "K"
  k         | "Outer condyle"      | 900    | 205    | ""
}

const subassemblies: List<(Text, Text)> = [
  ("Hip end", "ABC"), ("Shaft", "DEFH"), ("Knee end", "IJK"),
]

fn id_of(letter: u8) -> Id { Int(letter - 'A') }

fn trap(letters: Str, remark: Str) -> Trap {
  Trap { piece: id_of(letters[0]), first: id_of(letters[1]), second: id_of(letters[2]), remark }
}

pub fn femur() -> Bench {
  claim result.plan.is_valid()

  var femur = Bench("Left femur of Cunctosaurus, CQ-114")
  for id, shard in Shard.all {
    femur.set_fragment(id, Fragment { name: shard.title, spot: Spot { x: shard.x, y: shard.y } })
  }

  for id, shard in Shard.all {
    for letter in shard.touches.bytes { femur.add_contact(id, id_of(letter)) }
  }

  femur.add_trap(trap("FDE", "It widens toward the marrow, so it won't go in from outside."))
  femur.add_trap(trap("BAC", "A spur hooks under the neck."))
  femur.add_trap(trap("IJK", "Its tongue is gripped between the condyles."))

  for (name, letters) in subassemblies { femur.rearrange(:gather(name, letters.bytes.map(id_of))) }
  femur
}
