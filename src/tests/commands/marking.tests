// What `mark` and `unmark` change.
import server/scenarios { CommandResult, read_file, run_command, write_file }
import /src/main { lunch, output, with_tool }

test "a passage is read once all its lines are marked, in any copy" with scenarios {
  with_tool(() => {
    _ = output("add one two")
    expect output("mark 2:1-2") == "Unread: 4 of 5 different passages (35 of 42 words).\n"
    expect output("mark one/memo:3") == "Unread: 3 of 5 different passages (23 of 42 words).\n"
    expect output("mark 3") == "Unread: 1 of 5 different passages (7 of 42 words).\n"
    expect output("unmark 3") == "Unread: 3 of 5 different passages (23 of 42 words).\n"
  })
}

test "one wrong argument leaves everything unmarked" with scenarios {
  with_tool(() => {
    expect run_command("mark 1").stderr
      == "unread: \".unread\" has no documents, so begin with `unread add`\n"
    _ = output("add one")
    expect run_command("mark 1 2:4-6") == CommandResult {
      exit_code: 1,
      stderr: "unread: \"2:4-6\": expected lines from 1 to 5, as in 1-4,9\n",
    }

    expect read_file(".unread/marks") is none
  })
}

test "a batch's command marks what was shown, even if a file is named like its argument"
    with scenarios {
  with_tool(() => {
    write_file("1:1-5", lunch)
    write_file("1:30 call", "Please sign it right now.")
    _ = output("add one/memo 1:1-5 '1:30 call'")
    expect output("next -n 1").ends_with("  unread mark 1:1-5\n")
    expect output("mark 1:1-5") == "Unread: 2 of 5 different passages (12 of 39 words).\n"
    expect output("mark ./1:1-5 '1:30 call'").starts_with("Unread: 0 of 5")
  })
}

test "a citation that's also another file's name marks nothing" with scenarios {
  with_tool(() => {
    write_file("one/memo:1", lunch)
    _ = output("add one/memo one/memo:1")
    expect run_command("mark one/memo:1") == CommandResult {
      exit_code: 1,
      stderr: "unread: \"one/memo:1\" names both a file and another's lines, so give a number\n",
    }

    expect read_file(".unread/marks") is none
  })
}
