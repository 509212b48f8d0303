// The ways in which tests run the program: through the library, over a season and as the command.
import json
import server/scenarios { CommandResult, run_command }
import ./input { Feature, Input, Readers, Week }
import ./main
import ./planner { Plan }
import ./report { Report }
import ./site { Site }

pub fn report_for(input: Input) -> Report {
  site = Site(input)
  Report(site, planner.plan(site))
}

// Plans every week up to `last_week`, or else to the last deadline, with each lineup fed back as
// history. A book's features have the `readers` that are given for it, or are never counted.
pub fn season(
  take input: Input,
  last_week: Week? = none,
  readers: Map<Text, Readers> = Map(),
) -> List<Plan> {
  end = last_week else input.promises.map(promise => promise.last_week).max() else return []
  var plans = List<Plan>()
  while input.week <= end {
    plan = planner.plan(Site(input))
    for feature in plan.lineup.features(input.week) {
      input.features.push(Feature { ..feature, readers: readers.get(feature.book) })
    }

    input.week += 1
    plans.push(plan)
  }

  plans
}

// Runs the real main on a simulated machine, so a test that calls it needs `with scenarios`.
pub fn command_result(input: Input, options: Str = "") -> CommandResult {
  var result: CommandResult? = none
  scenarios.run(main.main, autostart: false, () => {
    result = run_command(options, input: json.encode(input))
  })

  result else panic("the command wasn't run")
}

pub fn expect_printed(input: Input, options: Str, exit_code: Int, printed: Str) {
  run = command_result(input, options)
  expect run.stdout == printed and run.exit_code == exit_code
}
