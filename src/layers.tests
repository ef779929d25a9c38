test "a list of layers is read in order, with both kinds of thickness" {
  expect LayerList.read("1.46:1.6x,2.1:120,1:0,1000000:0.001x") == LayerList {
    layers: [
      Layer { index: 1.46, depth: :times_film(1.6) },
      Layer { index: 2.1, depth: :fixed(120) },
      Layer { index: 1, depth: :fixed(0) },
      Layer { index: 1e6, depth: :times_film(0.001) },
    ],
  }
}

test "a list of layers isn't read if it's empty or malformed" {
  text = each(
    "",
    ",",
    "2",
    "2:",
    ":5",
    "2:x",
    "2:5,",
    ",2:5",
    "2:5,,2:5",
    "2:5:6",
    "2:5xx",
    "2:5X",
    "2x:5",
    "2:5nm",
    "2:5, 2:5",
    "2:5;2:5",
  )
  expect LayerList.read(text) is none
}

test "a list of layers isn't read if any number is out of range" {
  layer = each(
    "0.999:5",
    "-2:5",
    "1000001:5",
    "nan:5",
    "inf:5",
    "2:-0.001",
    "2:-1x",
    "2:0.0001",
    "2:1.2345x",
    "2:1e30",
  )
  expect LayerList.read(each("{layer}", "{layer},2:5", "2:5,{layer}")) is none
}

test "any list of layers reads back as it's written" (first: Layer, rest: List<Layer>) {
  list = LayerList { layers: [first] + rest }
  expect LayerList.read("{list}") == list
}
