// Writes a plan out for the operator.
import unicode
import ./machine { Stop }
import ./minutes { Minutes, show }
import ./plan { Plan, Run }
import ./rules
import ./shop { Shop }

type Report { shop: read Shop, plan: read Plan, labels: List<Text> }

pub fn describe(shop: Shop, plan: Plan) -> Text {
  proved require rules.keeps_every_rule(shop, plan)

  report = Report { shop, plan, labels: cutter_labels(shop, plan) }
  var text = report.summary(), stop_number = 0, clock: Minutes = 0
  if shop.has_due_times() { text.add(report.lateness()) }
  if plan.stop_count() > 0 {
    text.add("\nAt each stop, take out all the cutters listed before you put any in.\n")
  }

  for stretch in plan.stretches {
    if stretch.stop is some(stop) {
      stop_number += 1
      if stop.start > clock {
        text.add("\nWait for the operator, {span(clock, stop.start)}\n")
      }

      text.add("\n{report.stop(stop_number, stop)}")
      clock = stop.end
    }

    for run in stretch.runs {
      if run.start > clock { text.add("\nWait for material, {span(clock, run.start)}\n") }
      text.add("\n{report.run(run)}")
      clock = run.end
    }
  }

  text
}

// Each tool's cutters are numbered from 1, as the input lists them, and then its duplicates.
fn cutter_labels(shop: Shop, plan: Plan) -> List<Text> {
  var counts = List.filled(shop.tools.size, 0), labels = List<Text>()
  for cutter in plan.cutters {
    counts[cutter.tool] += 1
    labels.push("{shop.tools[cutter.tool].name} #{counts[cutter.tool]}")
  }

  labels
}

fn span(start: Minutes, end: Minutes) -> Text { "minute {show(start)} to {show(end)}" }

fn count(number: Int, noun: Str) -> Text { number.with_noun(noun, "{noun}s") }

fn list_or_none(items: [Text]) -> Text {
  if items.is_empty() { "none" } else { items.join(", ") }
}

fn Report.summary(self) -> Text {
  longest = @plan.longest_stretch() else return "There are no jobs.\n"
  jobs = @plan.stretches.flat_map(each => @job_names(each.runs))
  duplicates = @labels[@shop.cutters.size..]
  work = "{count(@plan.swap_count(), "swap")} in {count(@plan.stop_count(), "stop")}"
  start = longest.runs[0].start
  stretch = "{show(longest.minutes())} min, {span(start, start + longest.minutes())}"
  "{count(jobs.size, "job")}, {work}, finished at minute {show(@plan.finish())}\n"
    + "Order: {jobs.join(", ")}\n"
    + "Duplicates to prepare: {list_or_none(duplicates)}\n"
    + "Longest unattended stretch: {stretch} ({@job_names(longest.runs).join(", ")})\n"
}

fn Report.lateness(self) -> Text {
  jobs =
    @plan.late_jobs(@shop).map(late => "{@shop.jobs[late.job].name} by {show(late.minutes)} min")
  "Late: {list_or_none(jobs)}\n"
}

fn Report.job_names(self, runs: [Run]) -> List<Text> { runs.map(run => @shop.jobs[run.job].name) }

fn Report.stop(self, number: Int, stop: Stop) -> Text {
  var rows: List<List<Text>> = [["Pocket", "Take out", "Put in"]]
  for swap in stop.swaps {
    rows.push(["{swap.pocket + 1}", @label(swap.take_out), @label(swap.put_in)])
  }

  "Stop {number}, {span(stop.start, stop.end)}: {count(stop.swaps.size, "swap")}\n"
    + indent(unicode.format_table(rows, [:right]))
}

fn Report.label(self, cutter: Size?) -> Text {
  id = cutter else return "-"
  if @plan.cutters[id].is_wide { "{@labels[id]} (wide)" } else { @labels[id] }
}

fn Report.run(self, run: Run) -> Text {
  var rows: List<List<Text>> = [["Pocket", "Cutter", "Cuts", "Life left"]]
  for wear in run.wear {
    rows.push(["{wear.pocket + 1}", @labels[wear.cutter], show(wear.minutes), show(wear.life_left)])
  }

  "Job {@shop.jobs[run.job].name}, {span(run.start, run.end)}\n"
    + indent(unicode.format_table(rows, [:right, :left, :right, :right]))
}

fn indent(table: Str) -> Text { table.lines().map(line => "  {line}\n").join("") }
