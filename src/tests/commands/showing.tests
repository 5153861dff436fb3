// What `list`, `show` and `next` print and fold.
import server/scenarios { run_command, write_file }
import /src/main { bids, bribe, lunch, memo, met, output, vote, with_tool }

test "list counts each document's unread words" with scenarios {
  with_tool(() => {
    write_file("two/twice", "{lunch}\nPlease sign it right now.\nPlease sign it right now.")
    _ = output("add one")
    _ = output("add two")
    _ = output("mark 1 2:5")
    expect output("list") == """
      1. one/lunch (delivery 1, 0 unread words)
      2. one/memo (delivery 1, 19 unread words)
      3. two/reply (delivery 2, 27 unread words)
      4. two/twice (delivery 2, 5 unread words)
      Unread: 4 of 6 different passages (32 of 47 words).

      """
  })
}

test "show folds what was read, and keeps whole the lines of what wasn't" with scenarios {
  with_tool(() => {
    _ = output("add one two")
    _ = output("mark 2:2-5")
    expect output("show two/reply") == """
      == 3. two/reply (delivery 1, 15 unread words)
      two/reply:1-4
          1 | Please keep this between the two of us.
          2 |
          3 | > The harbor contract goes to Acme
          4 | > Dredging. The city will pay $40,000 for
      [folded lines 5-7: read in one/memo:2-5]

      """
    expect output("show 3 --full").ends_with("    7 | > The council has not been told about it.\n")
  })
}

test "a document is shown as it was delivered, and can't control the terminal" with scenarios {
  with_tool(() => {
    write_file("odd\nname", "\tTbe  m\u{1b}[2Jayor’s \u{202e}plan \r\n")
    write_file("empty", "")
    _ = output("add 'odd\nname' empty")
    write_file("odd\nname", "changed")
    expect output("show 1") == """
      == 1. odd<U+000A>name (delivery 1, 4 unread words)
      odd<U+000A>name:1
          1 | \tTbe  m<U+001B>[2Jayor’s <U+202E>plan\u{20}

      """
    expect output(each("show 2", "show 2 --full")) == "== 2. empty (delivery 1, 0 unread words)\n"
  })
}

test "a batch is chosen by what each document adds, and marks nothing" with scenarios {
  with_tool(() => {
    write_file("two/minutes", "{lunch}\nThe council has not been told about it.\n")
    _ = output("add one two")
    for _ in 0..2 {
      expect output("next") == """
        == 4. two/reply (delivery 1, 35 unread words)
        two/reply:1-7
            1 | Please keep this between the two of us.
            2 |
            3 | > The harbor contract goes to Acme
            4 | > Dredging. The city will pay $40,000 for
            5 | > the first phase of the work.
            6 | >
            7 | > The council has not been told about it.

        == 1. one/lunch (delivery 1, 7 unread words)
        one/lunch:1
            1 | Lunch is in the east room today.

        This batch has 42 of 42 unread words. When you've read it, run:
          unread mark 4:1-7 1:1

        """
    }

    expect output("next -n 1")
      .ends_with("35 of 42 unread words. When you've read it, run:\n  unread mark 4:1-7\n")
    expect run_command("next -n 0").exit_code == 2
    _ = output("mark 4:1-7 1:1")
    expect output("next") == "Nothing is unread.\n"
  })
}

test "a draft shows only the sentence whose number changed" with scenarios {
  with_tool(() => {
    write_file("draft", memo.replace("40,000", "90,000"))
    _ = output("add one draft")
    expect output("next -n 3").contains("""
      [folded line 1: shown above in one/memo:1]
      draft:2-3
          2 | The city will pay $90,000 for the first
          3 | phase of the work.
      [folded line 5: shown above in one/memo:5]
      """)

    // The reporter skipped the memo, so what the draft folded is still unread.
    expect output("mark 3:2-3 1:1") == "Unread: 3 of 5 different passages (27 of 46 words).\n"
  })
}

test "a fold doesn't cite an unread line between two that were read" with scenarios {
  with_tool(() => {
    write_file("a.txt", "{met}{bribe}{vote}")
    write_file("b.txt", "{met}{vote}")
    _ = output("add a.txt b.txt")
    _ = output("mark a.txt:1,3")
    expect output("show b.txt").ends_with("\n[folded lines 1-2: read in a.txt:1,3]\n")
  })
}

test "a fold cites its lines in order, and joins them over blank ones" with scenarios {
  with_tool(() => {
    write_file("a.txt", "{met}\n{bids}{bribe}{vote}")
    write_file("b.txt", "{vote}{met}{bids}")
    expect output("add a.txt b.txt").ends_with("4 of 4 different passages (25 of 25 words).\n")
    expect output("mark a.txt:1,3,5") == "Unread: 1 of 4 different passages (6 of 25 words).\n"
    expect output("show b.txt") == """
      == 2. b.txt (delivery 1, 0 unread words)
      [folded lines 1-3: read in a.txt:1-3,5]

      """
  })
}

test "a fold cites only the lines above that it repeats" with scenarios {
  with_tool(() => {
    write_file("a.txt", "{met}{bribe}{bids}{vote}")
    write_file("b.txt", "{vote}{met}{lunch}")
    _ = output("add a.txt b.txt")
    expect output("next").contains("\n[folded lines 1-2: shown above in a.txt:1,4]\n")
  })
}

test "a fold says which version of a changed file was read" with scenarios {
  with_tool(() => {
    write_file("a.txt", met)
    _ = output("add a.txt")
    _ = output("mark a.txt")
    write_file("a.txt", "{bribe}{met}")
    _ = output("add a.txt")
    expect output("show 2") == """
      == 2. a.txt (delivery 2, 6 unread words)
      a.txt:1
          1 | The mayor took a large bribe.
      [folded line 2: read in a.txt:1 (document 1)]

      """
  })
}
