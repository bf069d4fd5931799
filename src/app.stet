// The state of the interface, and what the player can do to it. It knows nothing about the screen.
import ./bed { Bed }

pub type App { pub readonly bed: Bed }

pub fn App.new() -> App {
  App { bed: Bed([[:slate, :jade], [:chalk, :garnet, :amber, :shell], [:slate]]) }
}
