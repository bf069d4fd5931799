import colors { ColorSupport }
import ./film { Mote, shots_of }
import ./levels { max_width }
import ./pulse { max_strength }
import ./sight { moving, palettes, picture_on, shown_in, spring_on, still }
import ./sketch { bed_of }

test "columns stand on their vents, between the banks" {
  bed = bed_of("Sa||G")
  var frame = Frame.new((spring_cells(bed.width()), spring_rows))
  spring(edit frame, bed)
  expect frame.text().lines()[floor_row - 2..floor_row + 1]
    == ["░░░░░▐• •▌          ░░░░░", "░░░░░▐•••▌     ▐◆◆◆▌░░░░░", "░░░░░░ △ ░░ △ ░░ △ ░░░░░░"]
}

test "a face shows a grain's weight and kind without color" {
  grain = each(Grain.all)
  expect face_of(grain).replace(" ", "").char_count() == grain.weight
  expect Grain.all.count(other => face_of(other) == face_of(grain)) == 1
}

test "the bank counts down the force, as far as the first grain that stays" {
  bed = bed_of("Saac")
  var frame = Frame.new((spring_cells(bed.width()), spring_rows))
  spring(edit frame, bed)
  aim(edit frame, bed, Pulse { vent: 0, strength: 2 })
  expect frame.text().lines()[floor_row - 4..floor_row + 1] == [
    "░░░░░▐ • ▌░░░░░",
    "  1  ▐• •▌░░░░░",
    "  3  ↑• •↑░░░░░",
    "  6  ↑•••↑░░░░░",
    "░░░░░░ ▲ ░░░░░░",
  ]
}

fn goal_text(wanted: Goal, sketch: Str) -> Text {
  var frame = Frame.new((goal_cells, spring_rows))
  goal(edit frame, wanted, bed_of(sketch))
  frame.text()
}

test "the goal ticks off finished bands and uncovered garnets" {
  expect goal_text(:picture(bed_of("Sc|Sc")), "Scc|S").contains("│ •  • │\n │••••••│ ✓\n")
  expect goal_text(:garnets, "Gcc|SG").contains("Vent 1: under 2\n ◆◆◆ Vent 2: on top ✓")
}

// Returns the square of how far a grain's color is from another.
fn distance(grain: Grain, other: Color) -> Int {
  (:rgb(red, green, blue), :rgb(r, g, b)) = (swatch(grain).style.background, other) else {
    panic("a terminal's theme would choose that color")
  }

  (Int(red) - r).pow(2) + (Int(green) - g).pow(2) + (Int(blue) - b).pow(2)
}

test "no two grains are close in color" {
  grain = each(Grain.all)
  expect Grain.all.filter(other => distance(grain, swatch(other).style.background) < 50 * 50)
    == [grain]
}

test "on a terminal with 16 colors, a garnet shows its face and isn't taken for shell" {
  var frame = Frame.new((6, 1))
  frame.put_row(0, 0, [swatch(:garnet), swatch(:shell)])
  [garnet, shell] = shown_in(:ansi16, frame).runs()[0] else panic("there are two grains")
  expect garnet.style.color != garnet.style.background
  expect garnet.style.background != shell.style.background
}

fn shown_as(palette: ColorSupport, background: Color) -> Color {
  var frame = Frame.new((1, 1))
  frame.put(0, 0, "x", Style { background })
  shown_in(palette, frame).runs()[0][0].style.background
}

test "on any terminal with colors, no other grain and no water has a grain's color" {
  (palette, grain) = (each(palettes), each(Grain.all))
  color = shown_as(palette, color_of(grain))
  expect Grain.all.filter(other => shown_as(palette, color_of(other)) == color) == [grain]
  for height in 0..water_rows { expect shown_as(palette, water_at(height)) != color }
}

// The web's ivory, pink, goldenrod, medium sea green, slate gray and crimson.
table named_color(grain: Grain) -> Color {
  :chalk  => :rgb(255, 255, 240)
  :shell  => :rgb(255, 192, 203)
  :amber  => :rgb(218, 165, 32)
  :jade   => :rgb(60, 179, 113)
  :slate  => :rgb(112, 128, 144)
  :garnet => :rgb(220, 20, 60)
}

test "a grain has the color that its name suggests" {
  grain = each(Grain.all)
  expect Grain.all.min_by(name => distance(grain, named_color(name))) == grain
}

type SmallBed = Bed where 1 <= it.width() <= max_width

test "a bed at rest is drawn grain for grain" (bed: SmallBed) {
  var frame = Frame.new((spring_cells(bed.width()), spring_rows))
  spring(edit frame, bed)
  expect spring_on(frame) == still(bed.columns)
}

test "a picture is drawn grain for grain" {
  var frame = Frame.new((goal_cells, spring_rows))
  goal(edit frame, :picture(bed_of("Saj|Gsc|j")), bed_of("Sac|Gjj|s"))
  expect picture_on(frame)
    == [[:slate, :garnet, :jade], [:amber, :shell, none], [:jade, :chalk, none]]
}

// The characters at a place, which is all that a terminal without color shows of it.
fn look_at(screen: Str, column: Int, height: Int) -> Text {
  row = screen.lines()[row_at(height)].char_list()
  row[middle_of(column) - 2..middle_of(column) + 3].map(cell => "{cell}").join("")
}

// How a grain looks when it has a place to itself.
type Looks { resting: Text, aimed_at: Text, moving: Text }

fn looks_of(grain: Grain) -> Looks {
  bed = Bed([[grain]])
  var frame = Frame.new((spring_cells(1), spring_rows))
  spring(edit frame, bed)
  resting = look_at(frame.text(), 0, 0)
  aim(edit frame, bed, Pulse { vent: 0, strength: 1 })
  aimed_at = look_at(frame.text(), 0, 0)
  spring_in_motion(edit frame, Shot { vent: 0, resting: [[]], cloud: [Mote { grain, height: 0 }] })
  Looks { resting, aimed_at, moving: look_at(frame.text(), 0, 0) }
}

// Checks that each resting grain looks like itself, or if it shares its place, like no single
// grain.
fn expect_no_disguise(screen: Str, shot: Shot, looks: [Looks]) {
  for column, grains in shot.resting {
    for at, grain in grains {
      height = if column == shot.vent { shot.gap + at } else { at }
      place = (2 * (column - shot.vent), height)
      seen = look_at(screen, column, height)
      if shot.cloud.first_where(mote => (mote.across, mote.height) == place) is some(passing) {
        expect not looks.any(alone => [alone.resting, alone.aimed_at, alone.moving].has(seen))
        expect seen.contains(face_of(passing.grain))
      } else {
        expect seen == looks[Int(grain)].resting
      }
    }
  }
}

fn expect_drawn(bed: Bed, pulse: Pulse) {
  looks = Grain.all.map(grain => looks_of(grain))
  for shot in shots_of(bed, pulse) {
    var frame = Frame.new((spring_cells(bed.width()), spring_rows))
    spring_in_motion(edit frame, shot)
    expect spring_on(frame) == moving(shot)
    expect_no_disguise(frame.text(), shot, looks)
  }
}

test "every shot is drawn grain for grain" (bed: SmallBed, pulse: Pulse) {
  expect_drawn(bed, Pulse { ..pulse, vent: pulse.vent % bed.width() })
}

test "so is a shot of a full column, or of one beside a bank" {
  bed = bed_of("cscscscsaS|csajcscsGc|SSSSSjSSa")
  expect_drawn(bed, Pulse { vent: each(0..3), strength: each(1, max_strength) })
}
