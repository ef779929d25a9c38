test "the longest range with the most steps doesn't overflow" {
  range = ThicknessRange { from: 0, to: Nanometres.units(Int.max_value()), steps: 1_000_000_000 }
  expect range.thickness_at(999_999_999) == range.to
}

test "a list of thicknesses is read as it's written, and each entry as --from is" {
  expect ThicknessList.read("0") == ThicknessList { thicknesses: [0] }
  expect ThicknessList.read("1500.25,0.001,1e2,1.5000,100")
    == ThicknessList { thicknesses: [1500.25, 0.001, 100, 1.5, 100] }
}

test "a list of thicknesses isn't read if any entry is empty, malformed or out of range" {
  entry = each("", " 5", "5 ", "5;6", "5x", "5nm", "nan", "inf", "-0.001", "0.0001", "1e30")
  expect ThicknessList.read(each("{entry}", "{entry},5", "5,{entry}", "5,{entry},6")) is none
}

test "any list of thicknesses reads back as it's written" (
  first: Thickness,
  rest: List<Thickness>,
) {
  list = ThicknessList { thicknesses: [first] + rest }
  expect ThicknessList.read("{list}") == list
}
