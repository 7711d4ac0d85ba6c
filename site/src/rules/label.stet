// What the map says about a street. Ink is certain, and pencil is the player's own guess. Once the
// shift is over, the truth is revealed wherever there's no ink.
pub type Label = unknown | penciled(Int) | inked(Int) | revealed(Int)

pub fn Label.new(inked: Int?, penciled: Int?) -> Label {
  // A guess never passes for ink, or hides it.
  claim if inked is some(delay) { result == :inked(delay) } else { not result.is_certain() }

  // The delay that's handed in is the ink's, or else the pencil's, or else 0.
  claim result.delay() == (inked else (penciled else 0))

  if inked is some(delay) { return :inked(delay) }
  if penciled is some(delay) { :penciled(delay) } else { :unknown }
}

// A street with no label is taken to be clear.
pub fn Label.delay(self) -> Int {
  match self {
    :unknown => 0
    :penciled(delay) | :inked(delay) | :revealed(delay) => delay
  }
}

pub fn Label.is_jam(self) -> Bool { @delay() > 0 }

pub fn Label.is_certain(self) -> Bool { self is :inked(_) | :revealed(_) }
