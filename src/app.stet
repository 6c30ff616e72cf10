// The state of the interface, and what the planner can do to it.
import ./catalog { Catalog }

pub data App { catalog: Frozen<Catalog>, row: Size = 0 }
