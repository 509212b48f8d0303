// These tests run the real main on a simulated machine.
import server/scenarios { CommandResult, run_command }

const small_site = """
  \{
    "week": 20, "weekly_cap": 1, "levels": ["low", "top"],
    "slots": [\{"id": "banner", "level": "top"}, \{"id": "shelf", "level": "low"}],
    "books": [\{"id": "salt", "author": "ann", "chapter_weeks": [1, 19]}],
    "promises": [\{"id": "p1", "book": "salt", "level": "top", "first_week": 18, "last_week": 20}],
    "features": [
      \{"book": "salt", "level": "low", "week": 15, "readers": \{"reached": 200, "kept": 50}}
    ]
  }
  """

fn with_tool(scene: fn()) {
  scenarios.run(main, autostart: false, files: [("week.json", small_site)], scene)
}

// What the command says when `from` is replaced with `to` in the small site.
fn complaint(from: Str, to: Str) -> Text {
  run = run_command("", input: small_site.replace(from, to))
  expect run.exit_code == 2 and run.stdout == ""
  run.stderr.trim_prefix("feature-slots: ").trim()
}

test "a file or standard input is read" with scenarios {
  with_tool(() => {
    expect run_command("week.json") == CommandResult {}
    expect run_command("", input: small_site) == CommandResult {}
    expect run_command("x")
      == CommandResult { exit_code: 2, stderr: "feature-slots: \"x\": no such file or folder\n" }
  })
}

test "a mistake in the input is refused, with its place" with scenarios {
  with_tool(() => {
    expect complaint(`"promises"`, `"promisses"`)
      == "line 5: promisses isn't allowed here. Did you mean promises?"
    expect complaint(`"weekly_cap": 1`, `"weekly_cap": 0`) == `"weekly_cap": must be at least 1`
    expect complaint(`"kept": 50`, `"kept": 201`)
      == `"features[0].readers": kept is more than reached`
    expect complaint(`"first_week": 18`, `"first_week": 21`)
      == `"promises[0]": first_week is after last_week`
    expect complaint(`"id": "salt"`, `"id": "sand"`) == `promises[0].book: "salt" isn't listed`
  })
}
