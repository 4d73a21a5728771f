// The plan that's on the page, and the night that follows from it.
import storage
import ./rules/examples
import ./rules/night { Night }

live saved = storage.slot("plan", examples.busy_night())

pub live plan = @saved.value
pub live night = Night(@plan)
