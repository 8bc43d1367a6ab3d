fn well(name: Str) -> Well { Well.parse(name) else panic("not a well") }

test "a well is a row of letters and a column number" {
  expect Well.parse(each("A1", "a01")) == Well { row: 0, column: 0 }
  expect Well.parse("H12") == Well { row: 7, column: 11 }
  expect Well.parse("AF48") == Well { row: 31, column: 47 }
  expect Well.parse(each("", "A", "7", "A0", "A-1", "1A", "A1B", "É1")) is none
}

test "a name that's too long for a number is refused" {
  expect Well.parse("{"Z".repeat(40)}1") is none and Well.parse("A{"9".repeat(40)}") is none
}

test "a size is rows by columns" {
  expect TraySize.read("16x24") == TraySize { rows: 16, columns: 24 }
  expect TraySize.read(each("", "96", "0x12", "8x", "8x-1", "8x12x2")) is none
}

test "a half turn swaps opposite wells" {
  plate = TraySize {}
  expect plate.moved(well("A1"), :half) == well("H12")
  expect plate.moved(well("G3"), :half) == well("B10")
  expect not plate.allows(each(:clockwise, :counterclockwise))
}

test "a square tray can take a quarter turn" {
  square = TraySize { rows: 3, columns: 3 }
  expect square.moved(well("A1"), :clockwise) == well("A3")
  expect square.moved(well("A2"), :clockwise) == well("B3")
  expect square.moved(well("A2"), :counterclockwise) == well("B1")
  expect square.moved(well("B2"), each(Turn.all)) == well("B2")
}
