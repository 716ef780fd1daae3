import ./rules/sample { femur }

test "a file that breaks a rule is refused" {
  (sound, damaged) = each(
    (`{"fragment":1}`, `{"fragment":0}`),
    (`{"fragment":1},`, ""),
    (`{"end":1},`, ""),
    (`"second":10`, `"second":20`),
    (`"piece":5`, `"piece":20`),
    (`"x":95`, `"x":5`),
    (`"x":95,"y":75`, `"x":110,"y":195`),
    (`"joins":[]`, `"joins":[{"bonds":[{"base":0,"added":0}]}]`),
    (`"joins":[]`, `"joins":[{"bonds":[{"base":0,"added":20}]}]`),
  )
  text = json.encode(femur())
  expect read_bench(text) == femur()
  expect read_bench(text.replace(sound, damaged)) is none
}
