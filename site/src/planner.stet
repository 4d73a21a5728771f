// The plan that's on the page, and the night that follows from it.
import ./rules/examples
import ./rules/night { Night }

pub var plan = examples.busy_night()
pub live night = Night(@plan)
