import ./samples { lot }

fn described(sheet: [Step]) -> Text {
  sheet
    .map(step => if step is :batch(batch) { "{batch.tubs} {batch.flavor_id}" } else { "wash" })
    .join(", ")
}

test "tubs are grouped into full batches, and one for the rest" {
  expect described(steps([lot("mint", "mint", 9)], 4)) == "4 mint, 4 mint, 1 mint"
  expect described(steps([lot("mint", "mint", 8)], 4)) == "4 mint, 4 mint"
}

test "a wash is left out only if the next batch has every trace" {
  (mint, chip, mocha) =
    (lot("mint", "mint"), lot("chip", "cocoa mint"), lot("mocha", "cocoa coffee"))
  expect described(steps([mint, chip], 4)) == "1 mint, 1 chip"
  expect described(steps([chip, mint], 4)) == "1 chip, wash, 1 mint"
  expect described(steps([chip, mocha], 4)) == "1 chip, wash, 1 mocha"
  expect described(steps([lot("plain", ""), mocha], 4)) == "1 plain, 1 mocha"
}

test "a flavor with no tubs causes no batch and no wash" {
  expect steps([], 4).is_empty()
  expect described(steps([lot("mint", "mint", 0), lot("plain", "")], 4)) == "1 plain"
}
