fn points_after(days: Int, kind: Kind, temperature: Celsius, gas: Gas) -> Points {
  var piece = Piece(0, kind, 0)
  for _ in 0..days * 24 { piece = piece.ripened(temperature, gas) }
  piece.points()
}

test "each kind has its own pace" {
  expect points_after(4, :peach, 20, 0) == 48
  expect points_after(4, :lemon, 20, 0) == 24
}

test "heat doubles the pace, and cold nearly stops it" {
  expect points_after(4, :peach, 28, 0) == 94
  expect points_after(4, :peach, 7, 0) == 5
}

test "gas transforms a kiwi, and barely moves a lemon" {
  expect points_after(4, :kiwi, 20, 0) == 7 and points_after(4, :kiwi, 20, 2000) == 51
  expect points_after(4, :lemon, 20, 2000) == 26
}

test "everything rots in the end, and stays rotten" {
  expect points_after(500, each(Kind.all), 7, 0) == 100
}

test "a stage is twenty points wide" {
  expect stage_at(39) == :firm and stage_at(40) == :ripe
  expect stage_at(99) == :spotted and stage_at(100) == :rotten
}

test "only some fruits give off gas, and most of it when they're spotted" {
  expect Piece(0, :banana, 10).gas_output(20) == 105
  expect Piece(0, :banana, 85).gas_output(20) == 700
  expect Piece(0, :lemon, 85).gas_output(20) == 0
}
