test "lengths are read in each unit, to the nearest plotter unit" {
  texts = ["1mm", "2.5cm", "4m", "1in", "10ft", "0mm", "0.02mm", "26843m"]
  expect texts.filter_map(text => Length.read(text)?.units)
    == [40, 1000, 160_000, 1016, 121_920, 0, 1, 1_073_720_000]
}

test "a length needs its unit, and has to be in range" {
  expect Length.read(
    each("", "4", "m", "-1m", "4km", "1.2.3m", "1,5m", "26844m", "9999999999999ft", "4é")
  ) is none
}

test "paper has a name or a size" {
  expect Paper.read(each("a4", "A4", "297x210mm", "29.7cmx0.21m"))
    == Paper { width: Length { units: 11_880 }, height: Length { units: 8400 } }
}

test "each A size is the next larger one cut in half" {
  (larger, smaller) = each(("a1", "a2"), ("a2", "a3"), ("a3", "a4"))
  whole = Paper.read(larger) else panic("it's a known size")
  half = mm(whole.width.units / units_per_mm / 2)
  expect Paper.read(smaller) == Paper { width: whole.height, height: half }
}

test "American paper lies with its long side along the plotter's x axis too" {
  expect ["letter", "tabloid"].filter_map(name => Paper.read(name)?.text())
    == ["279.4x215.9mm", "431.8x279.4mm"]
}

test "other paper is refused" {
  expect Paper.read(each("", "a9", "297x210", "x210mm", "297mm", "1x2x3mm")) is none
}

test "what's printed reads back the same" (paper: Paper) {
  expect Paper.read("{paper}") == paper
  expect Length.read("{paper.width}") == paper.width
}
