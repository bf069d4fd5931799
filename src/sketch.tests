// A short way for tests to write a bed.
import ./bed { Bed }
import ./grain { Grain }

// Reads columns such as "Sac||Gj": each from the floor up, with a letter for each grain. The heavy
// grains, slate and garnet, are the capitals.
pub fn bed_of(sketch: Str) -> Bed {
  Bed(sketch.split('|').map(column => column.char_list().map(letter => grain_of(letter))))
}

fn grain_of(letter: Char) -> Grain {
  match letter {
    'c' => :chalk
    's' => :shell
    'a' => :amber
    'j' => :jade
    'S' => :slate
    'G' => :garnet
    else => panic("no grain has that letter")
  }
}
