// What the map says about a street. Ink is certain, and pencil is the player's own guess.
pub type Label = unknown | penciled(Int) | inked(Int)

pub fn Label.new(inked: Int?, penciled: Int?) -> Label {
  if inked is some(delay) { return :inked(delay) }
  if penciled is some(delay) { :penciled(delay) } else { :unknown }
}

// A street with no label is taken to be clear.
pub fn Label.delay(self) -> Int {
  match self {
    :unknown => 0
    :penciled(delay) | :inked(delay) => delay
  }
}

pub fn Label.is_jam(self) -> Bool { @delay() > 0 }
