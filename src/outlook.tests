import ./setups

test "a piece that's in range, but ruined, is put down to flies" {
  expect fault(setups.wanting(:peach, 1).wish, Piece(0, :peach, 50).with_flies(300)) == :flyblown
}
