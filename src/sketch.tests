// A short way for tests to write a bed.
import ./bed { Bed }
import ./grain { Grain }

// Reads columns such as "Sac||Gj": each from the floor up, with a letter for each grain. The heavy
// grains, slate and garnet, are the capitals.
pub fn bed_of(sketch: Str) -> Bed {
  Bed(sketch.split('|').map(column => column.char_list().map(letter => grain_of(letter))))
}

pub fn sketch_of(columns: [List<Grain>]) -> Text {
  columns.map(column => column.map(grain => "{letter_of(grain)}").join("")).join("|")
}

fn grain_of(letter: Char) -> Grain {
  Grain.all.first_where(grain => letter_of(grain) == letter) else panic("no grain has that letter")
}

table letter_of(grain: Grain) -> Char {
  :chalk  => 'c'
  :shell  => 's'
  :amber  => 'a'
  :jade   => 'j'
  :slate  => 'S'
  :garnet => 'G'
}
