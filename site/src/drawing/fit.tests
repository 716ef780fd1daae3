import json
import random { Rng }
import ../bench_file { read_bench }
import ../rules/bones { tangle }
import ../rules/notation { add_chip, read_specimen }
import ../rules/sample { femur }

// Each fragment touches those that are these many places after it, in a shuffled alphabet.
fn strip(count: Int, reaches: [Int], edit rng: Rng) -> Bench {
  var work = Bench("Strip")
  for id in 0..count { add_chip(edit work, id) }
  var order = work.ids()
  rng.shuffle(edit order)
  for reach in reaches {
    for at in reach..count { work.add_contact(order[at - reach], order[at]) }
  }

  work
}

test "every contact of a chain or a strip meets, however it's lettered" {
  var rng = random.new(each(1, 2))
  work = fitted(strip(each(2, 8, 14, 26), each([1][..], [1, 2][..]), edit rng))
  expect flaws(work) == (0, 0)
}

test "the sample is put back together from letters that were dropped anywhere" {
  var work = femur(), rng = random.new(each(1, 2, 3))
  var places = places_of(work)
  rng.shuffle(edit places)
  work = with_places(work, places)
  expect unmet_count(work) > 5 and unmet_count(fitted(work)) == 0
}

test "a sketch that needs no fitting is left alone" {
  work = each(femur(), Bench("Empty"), read_specimen("AB|C", ""))
  expect fitted(work) == work
}

test "one new contact doesn't turn her sketch around" {
  var work = femur()
  work.add_contact(1, 3)
  after = fitted(work)
  expect unmet_count(work) == 1 and unmet_count(after) == 0
  expect after.fragments[0].spot.x < 300 and after.fragments[10].spot.x > 700
}

test "of five fragments that all touch, only two don't meet" {
  expect unmet_count(fitted(read_specimen("ABCDE|", "AB AC AD AE BC BD BE CD CE DE"))) == 1
}

test "whatever the notes, the letters can still be dragged, and the bench can be read back" {
  var rng = random.new(1)
  (count, touching) = each((3, 1.0), (9, 0.4), (26, 0.1), (26, 1.0))
  work = tangle(edit rng, count, touching, 0)
  after = fitted(work)
  expect unmet_count(after) <= unmet_count(work) and can_be_dragged(after)
  expect read_bench(json.encode(after)) == after
}

test "a chain is drawn with no break that its notes don't have" {
  var rng = random.new(1)
  work = fitted(strip(each(3..=26), [1], edit rng))
  for id, shape in Sketch(work.fragments).shapes {
    expect shape.cracks.all(crack => work.notes.touches(id, crack.neighbor))
  }
}
