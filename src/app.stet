// The state of the interface, and what the engineer can do to it. It knows nothing about the
// screen.
import ./design { Design }

pub type App { pub readonly design: Design }

pub fn App.new(take design: Design) -> App { App { design } }
