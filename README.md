# Unread Passages First

`unread` remembers which passages you've read in a growing document dump, and serves the documents that have the most fresh text. It recognizes repeats despite quotation marks, rewrapped lines and scanning errors, and tells you when another copy shows words, or parts of words, that were blacked out.

Build it with `stet release -o out/unread`, and put that folder on your PATH.

| Command | What it does |
|-|-|
| `unread add PATH...` | Adds files and folders as a new delivery, and alerts you to what it reveals |
| `unread next [-n N]` | Prints up to N documents (5 by default), each chosen for the unread words that it adds |
| `unread mark DOC[:LINES]...` | Marks documents or lines as read, as in `mark 3 memo.txt:1-4,9` |
| `unread unmark DOC[:LINES]...` | Takes marks back |
| `unread show DOC [--full]` | Prints one document, with familiar lines folded unless you pass `--full` |
| `unread list` | Lists the documents, with their numbers and unread words |
| `unread reveals` | Prints every blackout whose words another copy shows |

A DOC is a document's number or its file's path. Files have to be plain text, so convert PDFs and encoded mail first. A copy of the dump and your marks are kept in `.unread` in the current folder, or in the folder that `UNREAD_DIR` names.

The exit code is 1 for an error, 2 for a wrong command line, and 3 if `add` skipped some files and added the rest.

## An example

```console
$ printf 'The contract goes to ████ on Friday.\nThe city will pay $40,000.\n' > memo.txt
$ unread add memo.txt
Delivery 1 adds 1 document to the dump.
Unread: 2 of 2 different passages (12 of 12 words).
$ unread mark memo.txt
Unread: 0 of 2 different passages (0 of 12 words).
$ printf '> The contract goes to Acme on Friday.\n> Tbe city wi11\n> pay $40,000.\n' > reply.txt
$ unread add reply.txt
!! REVEALED: “Acme”
Blacked out in document 1, memo.txt:1
    1 | The contract goes to ████ on Friday.
Shown in document 2, reply.txt:1
    1 | > The contract goes to Acme on Friday.
The sentences around it match too.

Delivery 2 adds 1 document to the dump.
Unread: 1 of 3 different passages (7 of 19 words).
$ unread next
== 2. reply.txt (delivery 2, 7 unread words)
reply.txt:1
    1 | > The contract goes to Acme on Friday.
[folded lines 2-3: read in memo.txt:2]

This batch has 7 of 7 unread words. When you've read it, run:
  unread mark 2:1
```

NOTES.md says exactly what counts as a repeat and as a blackout.

## What's proved

- Two passages are taken for repeats only if the numbers, signs and negations that were found in them are the same, in the same order. Finding them is only tested.
- A passage counts as read exactly when you've marked every line of one of its copies. Only `mark` and `unmark` save marks, and marking some lines changes no others. Reading the arguments that name those lines is only tested.
- When a document is laid out, each of its passages was familiar already, or has a copy whose lines are all chosen for display. Printing those lines is only tested.
- When a fold's copies in one file are joined into ranges, those have every line of the copies, and no other line of text. Collecting the copies, finding which lines have text, and printing the note are only tested.
- The choice of the next document gives one with the most unread words, and gives none only if every document has none. Counting the words, and putting a batch together from these choices, are only tested.
- A delivery leaves the earlier documents as they were.

## What's only tested

- Splitting text into passages, and recognizing repeats.
- That what's printed is verbatim and cites the right lines. Whole batches, and the notes of folds, are compared with slow models.
- Finding revealed words and parts of words. It's a search that can miss a copy, but the clear passage is then still served as unread.
- That a kill, a power cut, a failing disk or a second command at the same time leaves the old state or the new one.
- Size. With 5,000 messages (17 MB) that each have blackouts, `add` takes 2 to 3 seconds, `reveals` about one, and the other commands half a second.
