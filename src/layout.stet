// The stall's furniture: three shelves of eight slots, divided among seven containers.
import ./fruit { Celsius, Piece }

pub const rows = 3
pub const columns = 8
pub const slot_count = rows * columns
pub const container_count = 7

// Slots are numbered in reading order.
pub type Slot = Int where 0 <= it < slot_count
pub type Shelves = [Piece?; slot_count]

// The day's temperature in the shade.
pub type Weather = Int where 14 <= it <= 32

const sun_warmth = 4
pub const cooler_temperature = 7

// `leak` is the percentage of its gas that escapes in an hour.
pub table Form | is_on_display: Bool | leak: u8 {
  tray         | true                | 12
  bowl         | true                | 8
  bag          | false               | 5
  cooler       | false               | 6
}

pub table Container | title: Str   | form: Form | first: Slot | size: u8 {
  sunny_tray        | "Sunny tray" | :tray      | 0           | 4
  shady_tray        | "Shady tray" | :tray      | 4           | 4
  clay_bowl         | "Clay bowl"  | :bowl      | 8           | 3
  blue_bowl         | "Blue bowl"  | :bowl      | 11          | 3
  small_bag         | "Small bag"  | :bag       | 14          | 2
  big_bag           | "Big bag"    | :bag       | 16          | 4
  cooler            | "Cooler"     | :cooler    | 20          | 4
}

pub table container_of(slot: Slot) -> Container {
  0..=3   => :sunny_tray
  4..=7   => :shady_tray
  8..=10  => :clay_bowl
  11..=13 => :blue_bowl
  14..=15 => :small_bag
  16..=19 => :big_bag
  else    => :cooler
}

pub fn Container.has(self, slot: Slot) -> Bool {
  claim result == (container_of(slot) == self)

  @first <= slot < @first + @size
}

pub fn is_on_display(slot: Slot) -> Bool {
  claim result == (container_of(slot) is :sunny_tray | :shady_tray | :clay_bowl | :blue_bowl)

  container_of(slot).form.is_on_display
}

// The pieces in these slots, in reading order.
pub fn pieces_in(slots: [Piece?]) -> List<Piece> { slots.filter_map(held => held) }

pub fn find_piece(shelves: Shelves, id: Size) -> Piece? {
  pieces_in(shelves).first_where(piece => piece.id == id)
}

pub fn unfitted_temperature(slot: Slot, weather: Weather) -> Celsius {
  // The sunny tray is the first four slots, and the cooler is the last four.
  claim result == if slot < 4 { weather + 4 } else if slot >= 20 { 7 } else { weather }

  match container_of(slot) {
    :sunny_tray => weather + sun_warmth
    :cooler => cooler_temperature
    :shady_tray | :clay_bowl | :blue_bowl | :small_bag | :big_bag => weather
  }
}

// Whether two slots are side by side, or one is directly above the other.
pub fn are_adjacent(a: Slot, b: Slot) -> Bool {
  (a / columns - b / columns).abs() + (a % columns - b % columns).abs() == 1
}

expect [0, 4, 16, 20].map(slot => unfitted_temperature(slot, 22)) == [26, 22, 22, 7]
expect Container.all.size == container_count
expect are_adjacent(3, 4) and are_adjacent(3, 11)
expect not are_adjacent(7, 8) and not are_adjacent(3, 3) and not are_adjacent(3, 12)
