// The owner's examples of --author, each with all that the command prints for it.
import server/scenarios { CommandResult }
import ./input { Input, Promise }
import ./runs { command_result, expect_printed }
import ./samples { debut, empty_site, feature, novel, slot }

// No slot suits bo's promise, so it's missed.
fn two_authors() -> Input {
  Input {
    ..empty_site(),
    slots: [slot("banner", "front"), debut("debut")],
    books: [novel("ash"), novel("aspen", [21]), novel("alder"), novel("birch")],
    promises: [Promise { id: "p1", book: "birch", level: "shelf", first_week: 18, last_week: 20 }],
    features: [feature("ash", "front", 18, 20, 99)],
  }
}

test "one author's letter is printed, and another's missed promise still sets the exit code"
    with scenarios {
  expect command_result(two_authors(), "--author ann") == CommandResult {
    exit_code: 1,
    stderr: "feature-slots: 1 promise can't be kept\n",
    stdout: """
      For ann, week 20
        alder: not featured
          It didn't get a trial: every slot that suits it was taken before its turn, at number 2 in line.
          It didn't get a spare slot at level new: your other books had reached your cap of 1 slot a week.
        ash: featured in banner
          Its turn came for a spare slot at level front.
          Its feature in week 18 isn't compared, since it reached fewer than 100 readers.
        aspen: not featured
          It has no chapters yet, so only a promise can place it.

      """,
  }
}

test "one author's letter can be printed as JSON" with scenarios {
  expect_printed(Input { ..two_authors(), promises: [] }, "--author bo --json", 0, """
    \{
      "author": "bo",
      "books": [
        \{
          "book": "birch",
          "slot": "debut",
          "reasons": [
            "It has a newcomer's trial, at level new."
          ]
        }
      ]
    }

    """)
}

test "an author's name has to be spelled exactly" with scenarios {
  expect command_result(two_authors(), "--author Ann")
    == CommandResult { exit_code: 2, stderr: "feature-slots: no book has that author\n" }
}
