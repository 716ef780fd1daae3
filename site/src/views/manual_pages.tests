import test_tabs { BrowserTab, css, open_tab }
import ../rules/notes { Trap }
import ./hands { chipped_femur, open_on }

with test_tabs

test "the manual has the sample's steps, each with its subassembly and its breaks" {
  tab = open_tab("/")
  expect tab.texts(css(".instruction")) == [
    "Glue Greater trochanter (B) to Femoral head (A).",
    "Glue Neck (C) to A+B.",
    "Glue Mid shaft (E) to Upper shaft (D).",
    "Glue Butterfly wedge (F) to D+E.",
    "Glue Lower shaft (H) to D+E+F.",
    "Glue Shaft (D+E+F+H) to Hip end (A+B+C).",
    "Glue Inner condyle (J) to Knee flare (I).",
    "Glue Outer condyle (K) to I+J.",
    "Glue Knee end (I+J+K) to A+B+C+D+E+F+H.",
  ]
  expect tab.texts(css(".step .section")).join(", ")
    == "Hip end, Hip end, Shaft, Shaft, Shaft, Whole bone, Knee end, Knee end, Whole bone"
  expect tab.texts(css("#step-4 .breaks")) == ["Along D–F, E–F"]
  expect tab.texts(css("#step-6 .breaks")) == ["Along C–D"]
}

test "only step 3 has a warning, and its diagram shows the wedge that it shuts out" {
  tab = open_tab("/")
  expect tab.texts(css(".warned h3")) == ["Step 3"]
  expect tab.texts(css(".problem strong")) == ["This step shuts out Butterfly wedge (F)."]
  expect tab.texts(css("#step-3 .base text")) == ["D"]
  expect tab.texts(css("#step-3 .added text")) == ["E"]
  expect tab.texts(css(".step .shut-out text")) == ["F"]
}

test "the step that brings the wedge points back to the one that shut it out" {
  tab = open_tab("/")
  expect tab.count(css(".too-late")) == 1
  expect tab.texts(css("#step-4 .too-late")) == ["F won't go in here, because of step 3."]
}

test "a diagram pulls the added piece away from its base, and keeps it in the frame" {
  tab = open_tab("/")
  frame = tab.bounding_box(css("#step-3 .diagram"))
  base = tab.bounding_box(css("#step-3 .base"))
  added = tab.bounding_box(css("#step-3 .added"))
  expect frame.x < base.x and base.x + base.width + 10.0 < added.x
  expect added.x + added.width < frame.x + frame.width
}

test "a diagram marks each break on both of its sides, and its arrow points at the base" {
  tab = open_tab("/")
  expect tab.count(css("#step-3 .glue-line")) == 2 and tab.count(css("#step-4 .glue-line")) == 4

  // The path begins "Mx yLx y", from its tail to its tip, and D lies to the left of E.
  path = tab.attribute(css("#step-3 .arrow"), "d") else panic("there's no arrow")
  xs = path[1..].split('L').list().map(corner => corner.cut(' ').0.to_float() else panic("no x"))
  expect xs[1] < xs[0]
}

test "a late step names the step that makes its large side" {
  tab = open_on(chipped_femur())
  expect tab.texts(css("#step-24 .instruction")) == ["Glue Chip (Z) to the piece from step 23."]
  expect tab.texts(css("#step-9 .instruction")) == ["Glue Knee end (I+J+K) to A+B+C+D+E+F+H."]
}

fn drawn(tab: BrowserTab, number: Int) -> Text {
  tab.texts(css("#step-{number} .diagram text")).join("")
}

test "a step of more than twelve fragments closes in on those along its breaks" {
  tab = open_on(chipped_femur())
  expect drawn(tab, 11) == "ABCDEFHIJKLM" and drawn(tab, 12) == "MN" and drawn(tab, 24) == "YZ"

  // Y and Z meet in the sketch, but X and Y are at opposite ends of it.
  for number in 12..=24 {
    frame = tab.bounding_box(css("#step-{number} .diagram"))
    shards = tab.bounding_boxes(css("#step-{number} .shard"))
    expect shards.size == 2
    for shard in shards {
      expect shard.width > frame.width / 8.0
      expect frame.x < shard.x and shard.x + shard.width < frame.x + frame.width
      expect frame.y < shard.y and shard.y + shard.height < frame.y + frame.height
    }
  }
}

test "a close-up has each break and what's shut out, and a step with no break is drawn whole" {
  var chipped = chipped_femur()
  chipped.add_contact(2, 25)
  chipped.add_trap(Trap { piece: 6, first: 24, second: 25 })
  chipped.remove_contact(12, 13)
  tab = open_on(chipped)
  expect drawn(tab, 24) == "GCYZ" and drawn(tab, 12) == "ABCDEFHIJKLMN"
}
