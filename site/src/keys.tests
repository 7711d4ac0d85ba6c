import widgets/shortcuts
import ./atlas/district { District }

test "each corner's letter rides there, whether it's small or a capital, with Shift or without" {
  town = each(District.all).plan().town
  shift = each(false, true)
  for corner in 1..town.corner_count {
    for key in [corner_letter(corner), corner_letter(corner).lower_ascii()] {
      pressed = shortcuts.keys_of(KeyEvent { key, shift })
      moves = commands(town).filter(command => command.keys == pressed).map(command => command.id)
      expect moves == [Move.pick(corner)]
    }
  }
}
