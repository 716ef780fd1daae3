import random
import ./bench { Bench }
import ./bits { set_of }
import ./bones { bone, tangle }
import ./notation { read_specimen }
import ./plain_search { can_be_built }

fn is_buildable(work: Bench, edit effort: Effort) -> Bool {
  var search = Search(Puzzle(work.plan, work.notes))
  search.can_build(set_of(work.ids()), edit effort)
}

fn builds(letters: Str, contacts: Str, traps: Str) -> Bool {
  var effort = Effort(none)
  is_buildable(read_specimen("|{letters}", contacts, traps: traps), edit effort)
}

test builds {
  "", "", ""                       => true
  "AB", "", ""                     => false
  "ABC", "AB BC AC", "ABC BAC"     => true
  "ABC", "AB BC AC", "ABC BAC CAB" => false
  "ABCD", "AB BC CD", "ABC DBC"    => true
  // A and C can be joined only through D.
  "ABC", "AB BC", "ABC CAB"        => false
  "ABCD", "AB BC AD CD", "ABC CAB" => true
}

test "the search agrees with a plain one" (seed: u32) {
  var rng = random.new(seed), effort = Effort(none)
  for _ in 0..10 {
    count = rng.between(3, 10)
    work = tangle(edit rng, count, 0.3 + rng.float() / 2.0, rng.between(count / 2, count * 3))
    expect is_buildable(work, edit effort) == can_be_built(work.ids().map(id => [id]), work.notes)
  }
}

test "a real bone takes little work, whether or not it can be built" (seed: u32) {
  var rng = random.new(seed), effort = Effort(100_000)
  expect is_buildable(
    bone(edit rng, 26, rng.between(1, 4), rng.between(1, 8)),
    edit effort,
  ) succeeds
}

test "a search gives up at its limit" {
  var rng = random.new(1), effort = Effort(100)
  expect is_buildable(bone(edit rng, 26, 3, 1), edit effort) fails GaveUp {}
}
