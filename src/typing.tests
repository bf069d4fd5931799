// What tests type, as a terminal sends it.
import ./pulse { Pulse, max_strength }

pub const up = "\x1b[A"
pub const down = "\x1b[B"
pub const right = "\x1b[C"
pub const left = "\x1b[D"
pub const escape = "\x1b"

// These work from any aim.
pub fn keys_to_aim(pulse: Pulse) -> Text {
  "{pulse.vent + 1}" + down.repeat(max_strength) + up.repeat(pulse.strength - 1)
}

pub fn keys_to_send(pulse: Pulse) -> Text { keys_to_aim(pulse) + " " }

// Reads pulses that are written as in "3/2 7/3": the vent as on the screen, and then the strength.
pub fn pulses_of(written: Str) -> List<Pulse> {
  written.words().map(word => {
    [some(vent), some(strength)] = word.split('/').map(part => part.to_int()) else panic("no pulse")
    Pulse { vent: vent - 1, strength }
  })
}

pub fn keys_to_send_all(written: Str) -> Text {
  pulses_of(written).map(pulse => keys_to_send(pulse)).join("")
}
