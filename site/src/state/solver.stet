// Searches again whenever the problem changes, off the page's thread.
import worker
import ../rules/report { Effort, Report }
import ./workspace

pub var effort = Effort.standard

// The latest answer, which stays until the next is ready so that the page doesn't jump about.
pub var latest: Report? = none

pub live is_up_to_date =
  @latest is some(it) and it.problem == workspace.problem and it.effort == @effort

pub fn set_effort(chosen: Effort) { @effort = chosen }

task solve {
  restart on workspace.problem, @effort

  (problem, chosen) = copy (workspace.problem, @effort)

  // A browser that can't start a worker still gets its answer.
  @latest = await worker.run(() => Report(problem, chosen)) else Report(problem, chosen)
}
