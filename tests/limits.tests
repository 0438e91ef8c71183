import workercore { Ending, Options }
import ./helpers { run, run_case, with_transfers }

// A thorough run damages the programs, and some then loop for ever.
const short = Options { max_steps: 1000 }

const copying = "top: get r0, r0, r1, 0 | wait 0 | jump top"
const racing = "get r0, r0, r1, 0 | top: load r2, [0] | jump top"

test "a copy counts 64 and one for each 16 bytes, and a run may use all of max_work" {
  lines = "get r0, r0, r1, 0 | wait 0"
  data = List.filled(175, u8(0))
  expect run(lines, data, options: Options { ..short, max_work: 74 }).ending is :halted

  stopped = run(lines, data, options: Options { ..short, max_work: 73 })
  expect stopped.ending is :out_of_work and stopped.instruction == 1 and stopped.cycles == 1
}

test "a loop of large copies is stopped long before max_steps" {
  report =
    run(copying, List.filled(65536, u8(1)), options: Options { ..short, max_work: 100 * 4160 })
  expect report.ending is :out_of_work and report.cycles - report.waiting == 301
}

test "a race counts each time, and the one that passes max_work is still reported" {
  report = run(racing, [7], options: Options { ..short, max_work: 64 * 100 })
  expect report.ending is :out_of_work and report.races is [race] and race.times == 100
}

test "a loop of listed copies is stopped, with all of them listed" {
  report = run(copying, [7], options: Options { ..short, lists_transfers: true, max_listed: 10 })
  expect report.ending is :report_full and report.transfers.size == 11
}

test "a race is listed once, and a copy only if that was asked for" {
  options = Options { ..short, max_listed: 1 }
  expect run(each(copying, racing), [7], options: options).ending is :out_of_steps

  report = run("get r0, r0, r1, 0 | {"load r2, [0] | ".repeat(5)}wait 0", [7], options: options)
  expect report.ending is :report_full and report.races.size == 2
}

test "a halt that passes a limit is still a halt" {
  report = run("get r0, r0, r1, 0", [7], options: Options { ..short, max_work: 64, max_listed: 0 })
  expect report.ending is :halted and report.races.size == 1
}

test "the largest limits can be asked for" {
  options = Options { max_steps: 1 << 48, max_work: Int.max_value(), max_listed: 1 << 56 }
  expect run("get r0, r0, r1, 0 | load r2, [0] | wait 0", [7], options: options).ending is :halted
}

test "of several limits at once, the ending names max_work first and max_steps last" {
  one_step = Options { ..with_transfers, max_steps: 1 }
  (options, ending) = each(
    (one_step, Ending.out_of_steps),
    (Options { ..one_step, max_listed: 0 }, Ending.report_full),
    (Options { ..one_step, max_listed: 0, max_work: 0 }, Ending.out_of_work),
  )

  report = run_case("get r0, r0, r1, 0 | wait 0", options)
  expect (report.ending, report.instruction, report.cycles) == (ending, 1, 1)
}
