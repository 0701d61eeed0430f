expect Weight.read(each("1.2", "1,2", " 1,200 ", "1.2 kg", "1.2KG", "1200 g"))?.grams == 1200
expect Weight.read("0")?.grams == 0
expect Weight.read(each("", "heavy", "-1", "450", "1.2.3", "1.2345", "1.5 g", "kg")) is none

expect [0, 5, 50, 1250, 7000, 12_500].map(kg)
  == ["0 kg", "0.005 kg", "0.05 kg", "1.25 kg", "7 kg", "12.5 kg"]

test "a weight reads back as it was shown" (grams: Grams) {
  expect Weight.read("{Weight { grams }}")?.grams == grams
  expect Weight.read(kg(grams))?.grams == grams
}
