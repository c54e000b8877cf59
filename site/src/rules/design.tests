import ./samples { Choices }

test "a design reads back as it was saved" (choices: Choices) {
  design = choices.design()
  expect json.decode_strict<Design>(json.encode(design)) == design
}
