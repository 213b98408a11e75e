test "volumes are read in microliters or milliliters" {
  expect parse("2.5", each("uL", "ul", "\u{b5}L", "\u{3bc}L")) == 2.5
  expect parse("1.5", each("mL", "ml")) == 1500
  expect parse("0.00001", "mL") == 0.01
  expect parse("0", "uL") == 0
  expect parse("1000", "mL") == largest
}

test "a volume is never rounded, and its unit is never guessed" {
  expect parse(each("0.005", "-1", "1000000.01", "2,5", "", "1e30"), "uL") is none
  expect parse("1", each("", "L", "ML", "g")) is none
}

test "what's shown reads back the same" (amount: Amount) {
  expect parse(digits(amount), "uL") == amount
}

test "a milliliter is a thousand microliters" (amount: Amount) {
  milliliters_text = "{amount.units / 100_000}.{(amount.units % 100_000).zero_pad(5)}"
  expect parse(milliliters_text, "mL") == amount
}

expect show(100) == "100 µL" and show(0.5) == "0.5 µL" and show(0) == "0 µL"
