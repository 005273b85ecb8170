// The plan that's being worked on, and all that follows from it.
import ./examples { Example }
import ./rules/climb { Climb }
import ./rules/crag { Crag }

pub var plan = Example.tufa_roof.plan()
pub live crag = Crag(@plan)
pub live climb = Climb.of(@crag)
