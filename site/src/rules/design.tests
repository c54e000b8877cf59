import ./samples { Choices }

test "a design reads back as it was saved" (choices: Choices) {
  design = Design { ..choices.design(), strings: choices.strings }
  expect json.decode_strict<Design>(json.encode(design)) == design
}
