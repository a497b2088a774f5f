import ./geometry { Rect }
import ./grid { PlotArea }

const sheets = Grid {
  covered: Rect { left: 12_021, bottom: 100, right: 40_000, top: 20_000 },
  area: PlotArea { width: 10_680, height: 7200, overlap: 800 },
  orientation: :landscape,
}

fn wall_of(width: Int) -> Rect { Rect { left: 0, bottom: 0, right: width, top: 20_100 } }

test "a sheet is measured from the wall's corner, or hung on one of a neighbor's four sides" {
  middle = Cell { row: 1, column: 1 }
  order = [
    Step { cell: middle, from: none, is_link: false },
    Step { cell: Cell { row: 0, column: 1 }, from: middle, is_link: false },
    Step { cell: Cell { row: 1, column: 0 }, from: middle, is_link: true },
    Step { cell: Cell { row: 1, column: 2 }, from: middle, is_link: false },
    Step { cell: Cell { row: 2, column: 1 }, from: middle, is_link: true },
  ]

  expect write(wall_of(52_021), sheets, order).lines() == [
    "1. R2C2: measure 557.525 and 804.525 mm across, 172.5 mm up",
    "2. R1C2: below R2C2",
    "3. R2C1 (link): left of R2C2",
    "4. R2C3: right of R2C2",
    "5. R3C2 (link): above R2C2",
  ]
}

test "a right mark is measured on the wall's edge, and not one unit past it" {
  order = [Step { cell: Cell { row: 0, column: 2 }, from: none, is_link: false }]
  expect write(wall_of(each(42_061, 42_062)), sheets, order)
    == "1. R1C3: measure 804.525 and 1051.525 mm across, 12.5 mm up\n"
  expect write(wall_of(42_060), sheets, order)
    == "1. R1C3: measure 804.525 mm across, 12.5 mm up, and level it\n"
}
