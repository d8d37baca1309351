// The plan that's being worked on, and all that follows from it.
import ../rules/day { Day }
import ../rules/example { example_plan }

pub var plan = example_plan()

pub live day = Day(@plan)
