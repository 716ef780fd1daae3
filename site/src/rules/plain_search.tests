// A slow, plain search, written from README.md. It shares nothing with the real one.
import ./fragment { Id }
import ./notes { Notes }

// Builds up every set of these pieces that can be glued, from each two smaller ones that can. A set
// is a number, with a bit for each place in `pieces`.
pub fn can_be_built(pieces: [List<Id>], fitted: Notes) -> Bool {
  var contents: List<List<Id>> = [[]], is_built: List<Bool> = [false]
  for piece in pieces { contents += contents.map(ids => ids + piece) }
  for set in 1..contents.size {
    ids = contents[set]
    shuts_out = fitted.traps.any(
      trap => ids.has(trap.first) and ids.has(trap.second) and not ids.has(trap.piece)
    )
    var can_be_made = set.count_ones() == 1, base = (set - 1) & set
    while base > 0 and not can_be_made and not shuts_out {
      can_be_made = is_built[base]
        and is_built[set - base]
        and contents[base].any(one => contents[set - base].any(other => fitted.touches(one, other)))
      base = (base - 1) & set
    }

    is_built.push(can_be_made and not shuts_out)
  }

  pieces.is_empty() or is_built[contents.size - 1]
}
