// All that a plan starts from. Tools, cutters and jobs are named by their positions in these lists.
import ./minutes { Minutes }
import ./operator { Operator }
import ./ring { Contents, Cutter, Ring }

// A kind of cutter. `life` is a new one's.
pub data Tool { name: Text, is_wide: Bool, life: Minutes }

pub data Need { tool: Size, minutes: Minutes }

pub data Job {
  name: Text,
  needs: List<Need>,       // One for each tool that it uses.
  after: List<Size> = [],  // The jobs that must end before it starts.
  ready: Minutes = 0,      // When its material arrives.
  due: Minutes? = none,    // When it should have ended.
}

pub data Shop {
  ring: Ring,
  tools: List<Tool>,
  cutters: List<Cutter>,  // The ones on hand, in the ring or on the shelf.
  life: List<Minutes>,    // What each of those has left.
  contents: Contents,
  jobs: List<Job>,
  operator: Operator,
  swap_minutes: Minutes,
} where life.size == cutters.size and swap_minutes >= 0

pub fn Job.minutes(self) -> Minutes { @needs.sum(need => need.minutes) }

pub fn Job.minutes_late(self, end: Minutes) -> Minutes {
  if @due is some(due) and end > due { end - due } else { 0 }
}

pub fn Shop.has_due_times(self) -> Bool { @jobs.any(job => job.due is not none) }

// Each tool's minutes in all the jobs.
pub fn Shop.demand(self) -> List<Minutes> {
  var demand: List<Minutes> = List.filled(@tools.size, 0)
  for job in @jobs {
    for need in job.needs { demand[need.tool] += need.minutes }
  }

  demand
}

pub fn Shop.listed_order(self) -> List<Size> { List.filled_by(@jobs.size, job => job) }

pub fn Shop.new_cutter(self, tool: Size) -> Cutter {
  Cutter { tool, is_wide: @tools[tool].is_wide }
}
