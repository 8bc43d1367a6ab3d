// The geometry of a sample tray, and the ways in which one can be put in the wrong way round.

pub type Side = Int where it >= 1
pub data TraySize { rows: Side = 8, columns: Side = 12 }

pub TraySize is Shown {
  fn text(self) -> Text { "{@rows}x{@columns}" }
}

pub TraySize is FromText {
  misfit = "must be rows and columns, such as 8x12"

  fn read(text: Str) -> TraySize? {
    (rows, columns) = text.cut('x')
    TraySize {
      rows: try Side.of(try rows.parse_digits(10)),
      columns: try Side.of(try (try columns).parse_digits(10)),
    }
  }
}

// A1, at the top left, is row 0 and column 0.
pub data Well { row: Int, column: Int }

// Reads a name such as "A1" or "h012". The rows after Z are AA, AB and so on.
pub fn Well.parse(text: Str) -> Well? {
  name = text.upper_ascii()
  letters = try name.bytes.find_where(symbol => not symbol.is_letter())
  column = try Side.of(try name.bytes[letters..].parse_digits(10))

  var row = 0
  for letter in name.bytes[..letters] {
    row = try (try row.checked_mul(26)).checked_add(Int(letter) - Int('A') + 1)
  }

  if row == 0 { none } else { Well { row: row - 1, column: column - 1 } }
}

pub fn TraySize.has(self, well: Well) -> Bool {
  0 <= well.row < @rows and 0 <= well.column < @columns
}

pub type Turn = half | clockwise | counterclockwise

// Only a square tray still fits its holder after a quarter turn.
pub fn TraySize.allows(self, turn: Turn) -> Bool { turn == :half or @rows == @columns }

// Returns the position that a well ends up in, whose label its sample is then read under.
pub fn TraySize.moved(self, well: Well, turn: Turn) -> Well {
  require @has(well), @allows(turn)
  claim @has(result)
  claim (result == well) == @is_middle(well)

  match turn {
    :half => Well { row: @rows - 1 - well.row, column: @columns - 1 - well.column }
    :clockwise => Well { row: well.column, column: @rows - 1 - well.row }
    :counterclockwise => Well { row: @columns - 1 - well.column, column: well.row }
  }
}

// The one well that a turn leaves in place. A tray has one only if both of its sides are odd.
pub spec fn TraySize.is_middle(self, well: Well) -> Bool {
  well.row * 2 + 1 == @rows and well.column * 2 + 1 == @columns
}

pub proof fn a_turn_keeps_wells_apart(size: TraySize, first: Well, second: Well, turn: Turn) {
  require size.has(first), size.has(second), size.allows(turn), first != second

  claim size.moved(first, turn) != size.moved(second, turn)
}
