// magazine [--tries N] [FILE]
//
// Reads a shop from the named file or standard input, and prints its plan.
import cli
import io
import json
import system
import ./input
import ./minutes { show }
import ./planner { JobsDontFit, Misfit }
import ./report
import ./shop { Shop }
import ./spreading { NoTimeToSwap }

// Orders a milling machine's jobs and assigns cutters to the pockets of its magazine.
data Options {
  file: cli.FileOrDash?,  // the ring, tools and jobs as JSON, or else standard input
  tries: Size?,           // try up to N other job orders; 0 keeps the starting order
}

Options is cli.Cli { file as "FILE" }

const exit_jobs_dont_fit = 1
const exit_bad_input = 2
const exit_output_lost = 3

fn complain(exit_code: u8, message: Str) -> u8 {
  io.report(exit_code, "magazine: {system.unquoted_line(message)}")
}

fn explain(shop: Shop, misfit: Misfit) -> Text {
  "job {json.quote(shop.jobs[misfit.job].name)} doesn't fit in the ring: even new, its cutters are "
    + "{misfit.footprint.wide} wide and {misfit.footprint.narrow} narrow"
}

fn explain_no_time(shop: Shop, stuck: NoTimeToSwap) -> Text {
  "found no plan: operator_away leaves no time for a swap from minute {show(stuck.since)} on, "
    + "but job {json.quote(shop.jobs[stuck.job].name)} needs one"
}

fn main() -> u8 {
  options = cli.read<Options>("magazine") catch e { return cli.report(e) }
  source = io.reader_or_stdin(options.file?.path()).read_all() catch e {
    return complain(exit_bad_input, "{e}")
  }

  shop = input.read_shop(source) catch e { return complain(exit_bad_input, e.message) }
  plan = planner.make_plan(shop, options.tries) catch e {
    match e {
      JobsDontFit(refusal) => {
        for misfit in refusal.misfits { _ = complain(exit_jobs_dont_fit, explain(shop, misfit)) }
        return exit_jobs_dont_fit
      }
      NoTimeToSwap(stuck) => return complain(exit_bad_input, explain_no_time(shop, stuck))
    }
  }

  io.with_stdout(print => print(report.describe(shop, plan))) catch e {
    return complain(exit_output_lost, "the plan is incomplete: {e}")
  }

  0
}
