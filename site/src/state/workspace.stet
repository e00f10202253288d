// The problem that's being edited.
import ../rules/examples { Example }
import ../rules/problem { Problem }

pub var problem = Example.conveyor.problem()

pub fn open(take opened: Problem) { @problem = opened }
