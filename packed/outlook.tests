// Leaves at 0, 10, 20 and so on, in which no view has seen any piece.
fn empty_leaves(count: Int) -> Outlook {
  var outlook = Outlook()
  for id in 1..count { outlook.split(i32(10 * id), id) }
  for column in outlook.first..outlook.end {
    for view in 0..max_views { outlook.record(view, column, 0, max_stamp) }
  }

  outlook
}

fn Outlook.id_at(self, offset: Int) -> Int { @id(@column_at(i32(offset))) }

test "each offset has a leaf, as they're split and removed" {
  var outlook = empty_leaves(70)
  for offset in 0..700 { expect outlook.id_at(offset) == offset / 10 }

  outlook.remove(outlook.column_at(400))
  outlook.remove(outlook.column_at(0))
  expect [0, 19, 20, 409, 410, 9999].map(offset => outlook.id_at(offset)) == [1, 1, 2, 39, 41, 69]
}

test "a leaf is a candidate if its run is long enough, or if it has just been split" {
  var outlook = empty_leaves(3)
  outlook.record(0, outlook.first + 2, 7, max_stamp)
  expect outlook.candidates(0, outlook.first, 7) == 0b100
  expect outlook.candidates(0, outlook.first, 8) == 0
    and outlook.candidates(1, outlook.first, 7) == 0

  outlook.split(5, 3)
  expect outlook.candidates(0, outlook.first, 7) == 0b1011
}

test "a new piece is a candidate for its own stream at once, and for another when it catches up" {
  var outlook = empty_leaves(3)
  first = outlook.first
  outlook.note_piece(first + 1, stamps.only(41))
  expect [0, 1, 2, whole_view].map(view => outlook.candidates(view, first, 1)) == [0, 0b10, 0, 0b10]

  outlook.advance(0, stamps.only(33))
  expect outlook.candidates(0, first, 1) == 0
  outlook.advance(0, stamps.only(41))
  expect outlook.candidates(0, first, 1) == 0b10 and outlook.candidates(2, first, 1) == 0
}

test "waiting for a stream whose work has held up no piece expires nothing" {
  var outlook = empty_leaves(1)
  outlook.note_piece(outlook.first, stamps.only(41))
  outlook.advance(0, stamps.only(802))
  expect outlook.candidates(0, outlook.first, 1) == 0

  outlook.note_piece(outlook.first, stamps.only(810))
  outlook.advance(0, stamps.only(810))
  expect outlook.candidates(0, outlook.first, 1) == 1
}
