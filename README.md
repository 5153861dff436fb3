# Unread Passages First

A records request can bring thousands of messages and drafts that mostly quote one another. `unread` is a command for the reporter who has to get through that dump. It remembers which passages you've read, serves the documents that have the most fresh text, and folds the familiar text away. A passage is usually one sentence, and its repeats are recognized despite quotation marks, rewrapped lines and scanning errors. `unread` also alerts you when one copy shows words that another has blacked out.

Build it with `stet release -o out/unread`, and put the folder `out` on your PATH.

## Reading a dump

The job has three steps, which you repeat: `add` each delivery, read what `next` prints, and `mark` it as read. You can run this example in an empty folder.

The first delivery is one memo. `next` prints its unread lines, and ends with the command that marks just those. Nothing counts as read until you run that.

```console
$ printf 'The contract goes to ████ on Friday.\nThe city will pay $40,000.\n' > memo.txt
$ unread add memo.txt
Delivery 1 adds 1 document to the dump.
Unread: 2 of 2 different passages (12 of 12 words).
$ unread next
== 1. memo.txt (delivery 1, 12 unread words)
memo.txt:1-2
    1 | The contract goes to ████ on Friday.
    2 | The city will pay $40,000.

This batch has 12 of 12 unread words. When you've read it, run:
  unread mark 1:1-2
$ unread mark 1:1-2
Unread: 0 of 2 different passages (0 of 12 words).
```

The second delivery is a badly scanned reply that quotes the memo. `add` alerts you to the name that it reveals. `next` shows the one sentence that's new, and folds the other into a note that says where you read it.

```console
$ printf '> The contract goes to Acme on Friday.\n> Tbe city wi11\n> pay $40,000.\n' > reply.txt
$ unread add reply.txt
!! REVEALED: “Acme”
Blacked out in document 1, memo.txt:1
    1 | The contract goes to ████ on Friday.
Shown in document 2, reply.txt:1
    1 | > The contract goes to Acme on Friday.
The sentences around it match too.

Delivery 2 adds 1 document to the dump.
Unread: 1 of 3 different passages (7 of 19 words).
$ unread next
== 2. reply.txt (delivery 2, 7 unread words)
reply.txt:1
    1 | > The contract goes to Acme on Friday.
[folded lines 2-3: read in memo.txt:2]

This batch has 7 of 7 unread words. When you've read it, run:
  unread mark 2:1
$ unread mark 2:1
Unread: 0 of 3 different passages (0 of 19 words).
$ unread next
Nothing is unread.
```

A batch shows each passage once, and folds its later copies as "shown above".

## Commands

| Command | What it does |
|-|-|
| `unread add PATH...` | Adds files and folders as a new delivery, and alerts you to what it reveals |
| `unread next [-n N]` | Prints up to N documents (5 by default), each chosen for the unread words that it adds |
| `unread mark DOC[:LINES]...` | Marks documents or lines as read, as in `mark 3 memo.txt:1-4,9` |
| `unread unmark DOC[:LINES]...` | Takes marks back |
| `unread show DOC [--full]` | Prints one document, with familiar lines folded unless you pass `--full` |
| `unread list` | Lists the documents, with their numbers and unread words |
| `unread reveals` | Prints every blackout whose words another copy shows |
| `unread stamp [FORM]` | Declares a form of page stamp, as in `stamp 'CITY-#'`, and alerts you to what that reveals. Alone, it lists the forms |
| `unread unstamp FORM` | Removes a form |

A DOC is a document's number or its file's path. With no lines, `mark` marks all of the document, including what was folded.

Files have to be plain text, so convert PDFs and encoded mail first. A copy of the dump and your marks are kept in `.unread` in the current folder, or in the folder that `UNREAD_DIR` names. `add` and `stamp` save before they look for alerts. If you stop one then, nothing is lost, and `reveals` has its alerts.

The exit code is 1 for an error, 2 for a wrong command line, and 3 if `add` skipped some files and added the rest.

## Stamps and headers

A release often has a stamp on each page, such as `CITY-000059`, `Page 2 of 9` or `CONFIDENTIAL`. Declare each form once for the whole dump, with `#` for one or more digits. A line that's just a stamp then has no words to read, and a sentence that crosses pages repeats its unbroken copy. Excerpts and alerts cite the pages of their text, by the first stamp below each line whose form has a `#`. Put `--` before a form that looks like an option.

Declare stamps before you start reading. A sentence that crosses pages is read only when all its lines are marked, including the stamp and blank lines inside it. So if its stamp was folded in an earlier batch, it's served once more.

```console
$ printf 'The contract went to the\n\nCITY-000059\n\ncousin of the mayor.\n\nCITY-000060\n' > pages.txt
$ export UNREAD_DIR=release
$ unread add pages.txt
Delivery 1 adds 1 document to the dump.
Unread: 4 of 4 different passages (11 of 11 words).
$ unread stamp 'CITY-#'
Stamp CITY-# fits 2 lines in 1 document.
Unread: 1 of 1 different passage (9 of 9 words).
$ unread show pages.txt
== 1. pages.txt (delivery 1, 9 unread words)
pages.txt:1-5 (CITY-000059 to CITY-000060)
    1 | The contract went to the
    2 |
    3 | CITY-000059
    4 |
    5 | cousin of the mayor.
```

Mail headers need no declaration. The lines that begin a message are one passage, so a quoted header repeats the one atop its own message, and `-----Original Message-----` is read as a blank line.

Two header blocks are repeats if they give the same time, and their other lines repeat. So `Sent: Tue 5/7/2019 1:17 PM` is `Date: 7 May 2019 13:17`, wherever it stands in its block, and a greeting below it folds too. The weekday makes no difference, but the seconds and the zone do. Such times are one for alerts too. A header that you're shown has its time as its own file writes it.

## Limits

The limits are grouped by what they can cost you. NOTES.md says exactly what counts as a repeat and as a blackout, and how stamps and a message's time are read.

### Unread text that's folded

Once you've read one of each pair below, the other is folded as read. So read forms, tables and lab results with `show --full`.

- Most punctuation is ignored, even where it carries the meaning. `(•) Yes ( ) No` is folded with `( ) Yes (•) No`, and `came back (-) today` with `came back today`. So are `AA-` with `AA`, `<500>` with `<500`, `10**3` with `10*3`, and `re-sign` with `resign`.
- A move to another column often goes unnoticed. `x,,` is folded with `,x,`, `"500",""` with `"","500"`, and `total;500;;` with `total;;;500`. The same goes for columns that are made of spaces.
- Some different numbers look like a damaged repeat. `1, 500` is folded with `1 500`, `2 * 3` with `2, 3`, `5 m` with `5 M`, `plan5` with `plans`, and `-Rs 5` with `Rs 5`. A line `> 50 ppm` is read as a quote, and is folded with `50 ppm`.
- Real words that a scanner could confuse, such as the states `NC` and `NE`, can be folded together.
- An answer is tied to its question only if it begins with `A.` or `A:`, and only its first passage is tied to the question's last. So two questions that end in the same full sentence count as one. In the rest of a long answer, and after `Answer:`, `THE WITNESS:` or a bare `A`, a sentence of four words is folded wherever you've read it.

### Alerts that are missed or wrong

You may get no alert in these cases, though the copy's words are still served as unread.

- A blackout at the start of a quotation is missed if the quotation ends in a digit, as in `"████ paid the mayor $5,000"` or the cell `"██/██/1970"`. So is the one in `"We paid ████'s firm $5,000"`.
- Lines with no period or blank line between them are one sentence, and all of it has to match. So a table reveals nothing if its copy has one more row, one fewer or one changed cell. A greeting directly above a sentence has to match too.
- Two or three Xs aren't a blackout, so `(XXX) XXX-XXXX`, `XX/XX/XXXX` and `$XX,XXX` are missed.
- A blackout that hides just a symbol, such as `+` or `☒`, is missed. So is one that begins inside a sentence and hides the next paragraph too.
- The scanning errors and page breaks that get text served again, which are listed below, can also hide a copy.
- `Sent:` or `Date:` has to stand in the same place in both headers. If it has moved, a blackout in the header isn't revealed, and nor is one that's only matched by the header.
- A file that mixes UTF-8 with Windows-1252 may show its `████` as `â–ˆâ–ˆâ–ˆâ–ˆ`, which isn't a blackout.
- A copy with blackouts of its own can be missed in a large dump. It's always found if the two have up to four blackouts between them in the text that's matched, neither hides just part of a word there, and the copy hides no whole sentence. A reference such as `12(b)(6)` counts as part of a word. Beyond that, the copy is looked for by the sentence's rarest words, in up to 100 sentences that have a blackout or are near one.

An alert can quote the wrong words, so read the lines that it cites.

- A name is cut at some titles and initials. `Ofc. Roe` gives “Ofc”, and `John L. Roe` gives “John L”. A later copy that has `Ofc. Poe` then raises no alert. `Atty.`, `Rev.`, `V.` and `X.` cut a name too.
- Where a period between two blackouts doesn't end a sentence, the alerts quote words that weren't hidden. That happens to `████ █. ████` against `John Q. Roe`, and to `████. ████` against `Acme Inc. Ann Roe`.
- An alert doesn't say when it guessed. `████ of ████` gives “the Chief” and “Police of Springfield”. And `"(555) ███-4567"` gives “123-4567"”, with a stray mark.
- A blackout at the start or the end of a file may reveal only the nearest sentence or paragraph that it hides. And a hidden sentence can be left out of an alert if it begins with all that its neighbor shows, as beside `The ████.`

An alert can also be false, or cite the wrong page.

- A withheld paragraph is matched by the text around it. Beside a stock sentence, or in mail with no readable time, another message can seem to reveal it. So can one with the same signature, if that ends in a period, or if it was sent within a day at nearly the same minute of any hour.
- A long run of numbered items that are withheld whole needs the text on both sides to match. But if its items end in periods or blank lines, or the copy's have no periods, five of its numbers are enough, so another list can seem to reveal it.
- In a log whose rows have two blackouts, a row also fits the start of one row and the end of a later one. That alerts as a long reading beside the right one.
- Stamps are taken to be at the foot of their pages. If they're at the top, or one was misread, and the file has no form feeds, alerts and excerpts cite the next page's stamp.

### Text that's served again

- Some scanning errors make a passage new. Among them are `in formation`, `inthe`, `A11` for `All`, `0f`, `3PM` for `3pm`, and a stray period inside a sentence.
- A quote mark can be taken for part of a number. That happens in the line `>50 men`, and at the end of `"The Smiths' firm got the job in 2019"`.
- Whether a paragraph goes on over a page break is a guess. A sentence is cut in two if a short line comes before a name or a number, and a paragraph that ends its page with a long line is joined to the next.
- Zones aren't converted, and a header that gives seconds (even `:00`) or a zone doesn't repeat one that gives none. So after `1:17 PM EDT`, you're still served `1:17 PM`, `1:17 PM -0400` and `10:17 AM PDT`.
- A block with both `Sent:` and `Date:`, or with a time that can't be read, such as `5/7/19 1:17 PM`, is compared word for word. So is `On … wrote:`. One with a misread weekday or month repeats other forms of its time only if the dump has a clean copy in its own form.
- With no blank line after a header block, an indented line is read as part of the header. So is a greeting under a long subject. Such text is only matched together with its header.
- A line ends with LF or CR LF. A lone CR doesn't end one, so a file from an old Mac is one line, and its paragraphs and quote marks aren't recognized. Convert it first.

### Slowness

Thousands of messages take a second or two, but some logs take much longer. Alerts are worked out afresh each time, so every later `add` and `reveals` is just as slow, and `stamp` takes twice as long. You can keep such a log in a dump of its own, with `UNREAD_DIR`.

- 8,000 rows such as `The city paid $████ to ████ on invoice 17.` and their clear copy have taken 24 seconds.
- Rows that differ only inside a partly hidden word, as in `XXX-XX-6789`, are each compared with all the others. 2,000 such rows and their clear copy take over a minute.

## What's proved

The proofs start from the words and symbols that were found in a document, and from the saved documents and marks. A "copy" below is a passage that the program takes for a repeat. That it has the same words is only tested. The proofs cover the runs that finish, and don't rule out a crash.

- **Numbers and negations.** Each word or symbol that was found is in one passage. Two passages are taken for repeats only if they have the same numbers, signs and negations, in the same order, unless both are taken for headers that have a time. Finding words, numbers and negations is only tested, and so is telling which passages are such headers.
- **Headers with one time.** Whatever else is in the dump, two headers that aren't the same word for word are taken for repeats only if they were found to have one time, to the second, one zone, and the same numbers, signs and negations in their other lines, in the same order. If the words there agree too, they're matched. Of headers that are the same word for word, one is read for all. Choosing that one, reading a time and its zone, telling them from the other lines, and folding the matched headers and their greetings are only tested.
- **Answers.** A passage that was found to be the answer to a question is taken for a repeat only of an answer to a repeat of that question. Finding answers, and showing the question with a new answer, are only tested.
- **What counts as read.** A passage counts as read exactly when you've marked every line of one of its copies. No line of a new document is marked when it arrives. Only `mark` and `unmark` save marks, and they change just the lines that are named. Reading the arguments that name those lines is only tested.
- **A batch.** Each document that `next` prints adds the most unread words to those before it, and is the earliest that does. A passage counts once, however often it's repeated. A batch is short only if no document would add a word. Counting the words of one passage is only tested.
- **Nothing unread is folded.** In `next` and `show`, each line of each passage is printed, or is in a fold that stands for a copy of that passage. Every line of such a copy was marked if the fold says "read", and was printed earlier in the same output if it says "shown above".
- **A fold's note.** Each line of text that it cites is in a copy that the fold stands for. It gives a file's number too if another document has that name. The rest is only tested: that it names the first two files, cites every line of the copies in them, and counts the others.
- **Lines are verbatim.** In `next` and `show`, an excerpt is its file's name, a range and any pages, and then each of those lines of the saved document, beside its number. Only control characters and the like are changed, by being spelled out. A passage's lines are counted by the line feeds before its first word and its last. Decoding a file, finding the document that `show` names, and `show --full` are only tested.
- **Stamps.** A line is taken for a stamp only if all of it fits a declared form, apart from white space at its ends. That every such line is found, and that no other text is left out, is only tested. `stamp` and `unstamp` change no document and no mark, and removing a form that was just added gives back the dump as it was.
- **Pages.** A line of text gets the first stamp below it that was found to name a page, and none if a form feed lies between. A run of lines gets the pages of its first and last lines of text, and none if any of its text has none. That an excerpt or an alert cites the pages of its own lines is only tested. So are telling which lines are text, and where in a line a form feed counts.
- **The command that ends a batch** names just the lines that were printed.
- **A delivery** leaves the earlier documents as they were, and then the dump has each file that was read, with its name and text, and nothing else new. Reading the files and saving the dump are only tested.

## What's only tested

The rest is tested and isn't proved. Many of the tests draw their inputs at random.

- **Repeats.** Tests cover finding words, numbers, negations and sentences, and recognizing repeats. About 600 numbers and negations are tried in drawn sentences that are misread, quoted and rewrapped, where each has to match its own copy and no other. They also check that all documents are split with one table of repeats, and that each keeps its own passages.
- **Folding.** Whole batches and notes are compared with slow models. That checks that familiar text is in fact folded, that a note cites only the first copy of each passage, and that its ranges are in order.
- **Headings and totals.** What `list` prints is compared with a model, after drawn runs of the other commands.
- **Alerts.** Nothing is proved about which alerts you get, or the words and lines that they quote. On drawn texts, the search is compared with trying every pair of sentences, and a dump of two files with the same two in a crowd of near copies. In drawn signatures, runs of hidden sentences, numbered lists and headers with times in two forms, a clear copy's alerts have to quote just what was hidden.
- **Messages.** Tests cover finding messages and their times, and which blackout and copy an alert cites. Drawn mailboxes are compared with trying every pair of messages.
- **Page breaks.** Tests cover reading sentences and headers across pages, and which alerts a form newly raises. Drawn sentences are broken by pages and by plain line ends, and have to alert alike.
- **Crashes.** On a simulated machine, a kill, a power cut, a failing disk or a second command at the same time has to leave the old state or the new one.
- **Size.** With 5,000 messages (17 MB) that each have blackouts, `add` and `reveals` take under 2 seconds, and the other commands half a second. 20,000 short messages from one sender, half of them withheld, are added in about a second. The clear copy of a visitors' log with 8,000 rows, each with one hidden name, takes under 2 seconds, and twice the rows take about twice as long.

## For programmers

`stet test` runs the tests, and `sh .ci/run` runs all that a change has to pass. NOTES.md has the rules that must always hold. Each module in src/ begins by saying what it does, and this table lists them in the order in which they work.

| Job | Modules |
|-|-|
| Commands and what's saved | main, delivery, decoding, selection, dump, marks, storage |
| From text to tokens | stamps, flow, messages, sending, zones, paragraphs, tokens, terms, amounts, blackouts |
| Repeats, starting at passages | splitting, phrases, header_repeats, answers |
| Alerts, starting at reveals | corpus, clues, search, outline, rare, matching, alignment, lists, partial, copies, contexts, pairing, quoting, gists |
| What's printed | reading, batch, layout, sources, pages, verbatim, report |
| Shared helpers | line_numbers, numbering, prose |

A module's own tests are beside it. The tests of alerts and of whole commands are filed by subject in src/tests, and the scripts in test/ run the built program.
