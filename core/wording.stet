// Puts a report into words.

import ./races { Race }
import ./report { Report }

// `lines` has each instruction's line in the source. Without it, they go by their positions.
pub fn explain(report: Report, lines: [Size]) -> Text {
  last = location(report.instruction, lines)
  ending: Text = match report.ending {
    :halted => "Halted"
    :faulted(fault) => "Faulted at {last} ({fault})"
    :out_of_steps => "Reached max_steps at {last}"
    :out_of_work => "Passed max_work at {last}"
    :report_full => "Passed max_listed at {last}"
  }

  time = "{report.cycles.with_noun("cycle")}, {report.waiting.with_commas()} of them waiting"
  var text = "{ending} after {time}, with {report.races.size.with_noun("race")}."
  for race in report.races { text.add("\n- {explain_race(race, lines)}") }
  text
}

fn explain_race(race: Race, lines: [Size]) -> Text {
  request = race.transfer.request
  bytes = "{race.place} bytes {race.bytes}"
  kind: Text = if request.entry_count is none { "{request.direction}" } else { "list copy" }
  queued = "the {kind} at {location(request.instruction, lines)}"
  action: Text = match race.action {
    :reads | :writes => {
      use = if races.action_of(request, race.place) is :writes { "writes" } else { "reads" }
      "{race.action} {bytes}, which {queued} {use}"
    }
    :halts => "halts, though {queued} writes {bytes}"
  }

  culprit = location(race.instruction, lines)
  "{culprit} {action}, before a wait for tag {request.tag}. {explain_timing(race)}"
}

fn explain_timing(race: Race) -> Text {
  first = "At cycle {race.cycle.with_commas()} the copy"
  count: Text = if race.times > 1 {
    " That was the first of {race.times.with_commas()} times."
  } else {
    ""
  }

  if race.was_lucky() { return "{first} had finished, but only by luck.{count}" }
  if race.cycle < race.transfer.finish { return "{first} hadn't finished.{count}" }
  "{first} had finished.{count} In {race.unlucky_times.with_commas()} of them, a copy hadn't."
}

fn location(instruction: Size, lines: [Size]) -> Text {
  if lines.get(instruction) is some(line) { "line {line}" } else { "instruction {instruction}" }
}
