// The character of a light is the pattern of its flashes, such as Fl(3) or Q(6)+LFl.

// No charted light comes near these limits, which keep a rhythm small enough to draw.
pub const most_flashes = 30
pub const most_groups = 4

pub type Count = Int where 1 <= it <= most_flashes

// Fl(2+1) has the groups [2, 1], and a plain Fl has [1].
pub type Groups = List<Count> where 1 <= it.size <= most_groups

// What a Morse light spells, in capital letters and digits.
pub type Letters = Text
  where 1 <= it.size <= 4 and it.bytes.all(symbol => symbol is 'A'..='Z' | '0'..='9')

// A quick light is named for its rate, which is from `slowest` to `fastest` flashes a minute.
pub table Pace | letters: Str | words: Str    | slowest: Int | fastest: Int {
  quick        | "Q"          | "quick"       | 50           | 79
  very_quick   | "VQ"         | "very quick"  | 80           | 159
  ultra_quick  | "UQ"         | "ultra quick" | 160          | 300
}

pub type Burst = continuous | interrupted | grouped(Groups) | then_long_flash(Count)

pub type Character =
  | fixed
  | fixed_and_flashing(Groups)
  | flashing(Groups)
  | long_flashing(Groups)
  | occulting(Groups)
  | isophase
  | quick(Pace, Burst)
  | morse(Letters)
