// These tests run the real main on a simulated machine.
import json
import server/scenarios { CommandResult, run_command }
import ./input { Policy }
import ./samples { book, feature, slot, week_20 }

const small_site = """
  \{
    "week": 20, "weekly_cap": 1, "levels": ["low", "top"],
    "slots": [\{"id": "banner", "level": "top"}, \{"id": "shelf", "level": "low"}],
    "books": [\{"id": "salt", "author": "ann", "chapter_weeks": [1, 19]}],
    "promises": [\{"id": "p1", "book": "salt", "level": "top", "first_week": 18, "last_week": 20}],
    "features": [
      \{"book": "salt", "level": "low", "week": 15, "readers": \{"reached": 200, "kept": 50}}
    ]
  }
  """

const anns_letter = """
  For ann, week 20
    salt: featured in banner
      It's at level top because a promise was on its last week.
      At level low in week 15, it kept 50 of 200 readers (25.0%). No other book there has a result to compare with.
      Promise p1, of level top, is kept this week.

  """

const small_plan: Text = """
  Week 20

  SLOT    LEVEL  BOOK     AUTHOR  WHY
  banner  top    salt     ann     due promise
  shelf   low    (empty)

  {anns_letter}
  """

fn with_tool(scene: fn()) {
  scenarios.run(main, autostart: false, files: [("week.json", small_site)], scene)
}

// What the command says when `from` is replaced with `to` in the small site.
fn complaint(from: Str, to: Str) -> Text {
  run = run_command("", input: small_site.replace(from, to))
  expect run.exit_code == 2 and run.stdout == ""
  run.stderr.trim_prefix("feature-slots: ").trim()
}

test "a file or standard input is read" with scenarios {
  with_tool(() => {
    expect run_command("week.json") == CommandResult { stdout: small_plan }
    expect run_command("", input: small_site) == CommandResult { stdout: small_plan }
    expect run_command("x")
      == CommandResult { exit_code: 2, stderr: "feature-slots: \"x\": no such file or folder\n" }
  })
}

test "a mistake in the input is refused, with its place" with scenarios {
  with_tool(() => {
    expect complaint(`"promises"`, `"promisses"`)
      == "line 5: promisses isn't allowed here. Did you mean promises?"
    expect complaint(`"weekly_cap": 1`, `"weekly_cap": 0`) == `"weekly_cap": must be at least 1`
    expect complaint(`"week": 20`, `"week": 20, "policy": {"rest_weeks": -1}`)
      == `"policy.rest_weeks": must be at least 0`
    expect complaint(`"kept": 50`, `"kept": 201`)
      == `"features[0].readers": kept is more than reached`
    expect complaint(`"first_week": 18`, `"first_week": 21`)
      == `"promises[0]": first_week is after last_week`
    expect complaint(`"id": "salt"`, `"id": "sand"`) == `promises[0].book: "salt" isn't listed`
  })
}

// What the command says when the small site has this list too.
fn calendar_complaint(list: Str) -> Text { complaint(`"features"`, list + `, "features"`) }

test "a backward span is refused" with scenarios {
  with_tool(() => {
    expect calendar_complaint(`"closures": [{"slot": "shelf", "first_week": 2, "last_week": 1}]`)
      == `"closures[0]": first_week is after last_week`
    expect calendar_complaint(`"holds": [{"book": "salt", "first_week": 2, "last_week": 1}]`)
      == `"holds[0]": first_week is after last_week`
  })
}

test "--json prints the lineup as data" with scenarios {
  with_tool(() => {
    report = json.parse(run_command("week.json --json").stdout)
    expect report.at("lineup").item(0).at("holder").at("book").text() == "salt"
    expect report.at("lineup").item(0).at("holder").at("ground").text() == "due_promise"
    expect report.at("lineup").item(1).at("slot").text() == "shelf"
  })
}

test "a missed promise is reported with the lineup, and the exit code is 1" with scenarios {
  with_tool(() => {
    run = run_command("", input: small_site.replace(`"level": "top"}`, `"level": "low"}`))
    expect run.exit_code == 1 and run.stderr == "feature-slots: 1 promise can't be kept\n"
    expect run.stdout.contains("\nMISSED: promise p1, of top for salt by week 20\n")
  })
}

test "a promise with no eligible week left is reported before it opens, and the exit code is 1"
    with scenarios {
  with_tool(() => {
    input = small_site
      .replace(`18, "last_week": 20`, `22, "last_week": 24`)
      .replace(
        `"features"`,
        `"holds": [{"book": "salt", "first_week": 21, "last_week": 24}], "features"`,
      )
    run = run_command("", input: input)
    expect run.exit_code == 1 and run.stderr == "feature-slots: 1 promise can't be kept\n"
    expect run.stdout.contains("\nBLOCKED: promise p1, of top for salt by week 24\n")
  })
}

test "a promise that lapsed earlier is reported, and the exit code is 0" with scenarios {
  with_tool(() => {
    run = run_command("", input: small_site.replace(`"last_week": 20`, `"last_week": 19`))
    expect run.exit_code == 0
    expect run.stdout.contains("\nLAPSED: promise p1, of top for salt by week 19\n")
  })
}

test "a name can't forge a line of the text, or control the terminal" with scenarios {
  with_tool(() => {
    text = run_command("", input: small_site.replace(`"salt"`, `"x\n\u001by"`)).stdout
    expect text.lines().size == small_plan.lines().size and not text.bytes.has(27)
  })
}

test "--author prints one explanation and nothing else" with scenarios {
  with_tool(() => {
    expect run_command("week.json --author ann") == CommandResult { stdout: anns_letter }
    expect run_command("week.json --author bo")
      == CommandResult { exit_code: 2, stderr: "feature-slots: no book has that author\n" }

    explanation = json.parse(run_command("week.json --author ann --json").stdout)
    expect explanation.at("books").item(0).at("slot").text() == "banner"
  })
}

const ladder_warning =
  "feature-slots: no book can be promoted, since rest_weeks isn't less than lookback_weeks\n"

// Whether the better of two books is promoted in any of the weeks after their features.
fn is_ever_promoted(policy: Policy) -> Bool {
  features = [feature("a", "low", 19, 2), feature("b", "low", 19, 1)]
  List.filled_by(8, later => 20 + later).any(week => {
    books = ["a", "b"].map(id => book(id, chapter_weeks: [week]))
    input = Input { ..week_20([slot("s", "mid")], books, [], features), week, policy }
    planner.plan(Site(input)).lineup.holders[0]?.ground == :promotion
  })
}

test "the editors are warned just when a rest keeps every book from climbing" with scenarios {
  with_tool(() => {
    for rest_weeks in [0, 1, 2, 3, 4, Int.max_value()] {
      for lookback_weeks in 0..5 {
        policy = Policy { rest_weeks, lookback_weeks }
        is_stopped = rest_weeks > 0 and not is_ever_promoted(policy)
        for rungs in 0..=3 {
          input = Input { ..week_20(), levels: copy week_20().levels[..rungs], policy }
          run = run_command("", input: json.encode(input))
          expect run.exit_code == 0
          expect run.stderr == if is_stopped and rungs >= 2 { ladder_warning } else { "" }
        }
      }
    }
  })
}

test "that warning comes first, whatever the options, unless the input is refused" with scenarios {
  with_tool(() => {
    options = each("", "--json", "--author ann", "--author ann --json", "--author bo")
    site = each(small_site, small_site.replace(`"level": "top"}`, `"level": "low"}`))
    usual = run_command(options, input: site)
    stopped = site.replace(`"week": 20`, `"week": 20, "policy": {"rest_weeks": 12}`)
    run = run_command(options, input: stopped)
    expect run.stderr == ladder_warning + usual.stderr and run.exit_code == usual.exit_code

    expect run_command(options, input: stopped.replace(`"id": "salt"`, `"id": "sand"`)).stderr
      == "feature-slots: promises[0].book: \"salt\" isn't listed\n"
  })
}
