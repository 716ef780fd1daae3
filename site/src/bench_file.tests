import ./rules/sample { femur }

test "a file that breaks a rule is refused" {
  (sound, damaged) = each(
    (`{"fragment":1}`, `{"fragment":0}`),
    (`{"fragment":1},`, ""),
    (`{"end":1},`, ""),
    (`"second":10`, `"second":20`),
    (`"piece":5`, `"piece":20`),
    (`"x":95`, `"x":5`),
    (`"x":95,"y":75`, `"x":110,"y":195`),
    (`"joins":[]`, `"joins":[{"bonds":[{"base":0,"added":0}]}]`),
    (`"joins":[]`, `"joins":[{"bonds":[{"base":0,"added":20}]}]`),
    (`"joins":[]`, `"joins":[{"bonds":[{"base":0,"added":1}]},{"bonds":[{"base":1,"added":0}]}]`),
  )
  text = json.encode(femur())
  expect read_bench(text) == femur()
  expect read_bench(text.replace(sound, damaged)) is none
}

test "a subassembly can be added to a file that uses the highest number for one" {
  text = json.encode(femur())
    .replace(`"start":3`, `"start":1099511627776`)
    .replace(`"end":3`, `"end":1099511627776`)
  var work = read_bench(text) else panic("it's a sound file")
  work.rearrange(:gather("Chips", []))
  expect work.plan.outline.groups().size == 4
}

test "a specimen that was saved before dry breaks could be glued opens, and has its own glued" {
  saved = [
    `{"title":"Specimen","notes":{"contacts":[{"first":0,"second":1},{"first":0,"second":2},`,
    `{"first":1,"second":2}],"traps":[]},"fragments":[[0,{"name":"Chip","spot":{"x":125,"y":125}}]`,
    `,[1,{"name":"Chip","spot":{"x":915,"y":185}}],[2,{"name":"Chip","spot":{"x":515,"y":185}}]],`,
    `"plan":{"outline":{"marks":[{"start":1},{"fragment":0},{"fragment":1},{"end":1},`,
    `{"fragment":2},"tray"],"names":[[1,"Group"]]},`,
    `"glue":{"joins":[{"bonds":[{"base":0,"added":2},{"base":1,"added":2}]}]}}}`,
  ]
  var work = read_bench(saved.join("")) else panic("it's a sound file")
  work.glue_dry_break(work.dry_breaks()[0])
  expect work.dry_breaks().is_empty() and read_bench(json.encode(work)) == work
}
