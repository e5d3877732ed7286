import /src/climate { Climate }
import /src/flies
import /src/fruit { Points }
import /src/layout { Shelves }

// Whether a ripe neighbor in the sunny tray gets any flies from it.
fn spreads_flies(piece: Piece) -> Bool {
  var shelves: Shelves = [none; layout.slot_count]
  shelves[0] = piece
  shelves[1] = Piece(1, :lemon, 50)
  flies.arrivals(shelves, 1, Climate { weather: 32 }) > 0
}

test "a piece shows flies or eggs exactly when it can spread them, and never both" (
  kind: Kind,
  points: Points,
  beat: u8,
) {
  for swarm in 0..=500 {
    piece = Piece(0, kind, points).with_flies(swarm)
    var frame = Frame((width, height))
    draw(edit frame, 0, 0, piece, palette.backdrop, beat)

    // The text has no colors.
    picture = frame.text()
    expect picture.contains("*") == (swarm >= 100)
    expect picture.contains("()") == (spreads_flies(piece) and swarm < 100)
  }
}

test "each fly is drawn, up to four" (kind: Kind, id: u8, beat: u8) {
  for count in 0..=30 {
    var frame = Frame((width, height))
    draw(edit frame, 0, 0, Piece(id, kind, 90).with_flies(count * 100), palette.backdrop, beat)
    expect frame.text().count("*") == min(count, 4)
  }
}
