# Unread Passages First

`unread` remembers which passages you've read in a growing document dump, and serves the documents that have the most fresh text. It recognizes repeats despite quotation marks, rewrapped lines and scanning errors, and tells you when another copy shows words, or parts of words, that were blacked out.

Build it with `stet release -o out/unread`, and put that folder on your PATH.

| Command | What it does |
|-|-|
| `unread add PATH...` | Adds files and folders as a new delivery, and alerts you to what it reveals |
| `unread next [-n N]` | Prints up to N documents (5 by default), each chosen for the unread words that it adds |
| `unread mark DOC[:LINES]...` | Marks documents or lines as read, as in `mark 3 memo.txt:1-4,9` |
| `unread unmark DOC[:LINES]...` | Takes marks back |
| `unread show DOC [--full]` | Prints one document, with familiar lines folded unless you pass `--full` |
| `unread list` | Lists the documents, with their numbers and unread words |
| `unread reveals` | Prints every blackout whose words another copy shows |
| `unread stamp [FORM]` | Declares a form of page stamp, as in `stamp 'CITY-#'`, and alerts you to what that reveals. Alone, it lists the forms |
| `unread unstamp FORM` | Removes a form |

If `add` or `stamp` is stopped before it prints its alerts, `reveals` has them.

A DOC is a document's number or its file's path. Files have to be plain text, so convert PDFs and encoded mail first. A copy of the dump and your marks are kept in `.unread` in the current folder, or in the folder that `UNREAD_DIR` names.

The exit code is 1 for an error, 2 for a wrong command line, and 3 if `add` skipped some files and added the rest.

## An example

```console
$ printf 'The contract goes to ████ on Friday.\nThe city will pay $40,000.\n' > memo.txt
$ unread add memo.txt
Delivery 1 adds 1 document to the dump.
Unread: 2 of 2 different passages (12 of 12 words).
$ unread mark memo.txt
Unread: 0 of 2 different passages (0 of 12 words).
$ printf '> The contract goes to Acme on Friday.\n> Tbe city wi11\n> pay $40,000.\n' > reply.txt
$ unread add reply.txt
!! REVEALED: “Acme”
Blacked out in document 1, memo.txt:1
    1 | The contract goes to ████ on Friday.
Shown in document 2, reply.txt:1
    1 | > The contract goes to Acme on Friday.
The sentences around it match too.

Delivery 2 adds 1 document to the dump.
Unread: 1 of 3 different passages (7 of 19 words).
$ unread next
== 2. reply.txt (delivery 2, 7 unread words)
reply.txt:1
    1 | > The contract goes to Acme on Friday.
[folded lines 2-3: read in memo.txt:2]

This batch has 7 of 7 unread words. When you've read it, run:
  unread mark 2:1
```

## Stamps and headers

A release often has a stamp on each page, such as `CITY-000059`, `Page 2 of 9` or `CONFIDENTIAL`. Declare each form once for the whole dump, with `#` for one or more digits. A line that's just a stamp then has no words to read, and a sentence that crosses pages repeats its unbroken copy. Excerpts and alerts cite the pages of their text, by the first stamp below each line whose form has a `#`. Put `--` before a form that looks like an option.

Declare stamps before you start reading. A sentence that crosses pages is read only when all its lines are marked, so if its stamp was folded in an earlier batch, it's served once more.

```console
$ printf 'The contract went to the\n\nCITY-000059\n\ncousin of the mayor.\n\nCITY-000060\n' > pages.txt
$ export UNREAD_DIR=release
$ unread add pages.txt
Delivery 1 adds 1 document to the dump.
Unread: 4 of 4 different passages (11 of 11 words).
$ unread stamp 'CITY-#'
Stamp CITY-# fits 2 lines in 1 document.
Unread: 1 of 1 different passage (9 of 9 words).
$ unread show pages.txt
== 1. pages.txt (delivery 1, 9 unread words)
pages.txt:1-5 (CITY-000059 to CITY-000060)
    1 | The contract went to the
    2 |
    3 | CITY-000059
    4 |
    5 | cousin of the mayor.
```

Mail headers need no declaration. The lines that begin a message are one passage, so a quoted header repeats the one atop its own message, and `-----Original Message-----` is read as a blank line.

Two header blocks are repeats if they give the same time, and their other lines repeat. So `Sent: Tue 5/7/2019 1:17 PM` is `Date: 7 May 2019 13:17`, wherever it stands in its block, and a greeting below it folds too. The weekday makes no difference, but the seconds and the zone do. Such times are one for alerts too. A header that you're shown has its time as its own file writes it.

## Limits

- A line ends with LF or CR LF. A lone CR doesn't end one, so a file from an old Mac is one line, and its paragraphs and quote marks aren't recognized. Convert it first.
- A line `> 50 ppm` is read as a quote, and is folded with `50 ppm`. Without the space, `>50 ppm` is a comparison.
- Whether a paragraph goes on over a page break is a guess. It does if the line before has 50 bytes or more, if the line after begins with a lowercase letter, or if a header block goes on to another field. So a sentence is cut in two if a short line comes before a name or a number, and can come back as unread or miss an alert. And a paragraph that ends its page with a long line is joined to the next.
- Stamps are taken to be at the foot of their pages. If they're at the top, or one was misread, and the file has no form feeds, text is cited by the next page's stamp.
- With no blank line after a header block, an indented line is read as part of the header. After a header of 50 bytes, so is text that doesn't begin a full sentence. Such text is only matched together with its header.
- A block with both `Sent:` and `Date:`, or with a time that can't be read, such as `5/7/19 1:17 PM`, is compared word for word. So is `On … wrote:`. One with a misread weekday or month repeats other forms of its time only if the dump has a clean copy in its own form.
- For alerts, `Sent:` or `Date:` has to stand in the same place in both headers. If it has moved, a blackout in the header isn't revealed, and nor is one that's only matched by the header.
- Zones aren't converted, and a header that gives seconds or a zone doesn't repeat one that gives none. So after `1:17 PM EDT`, you're still served `1:17 PM`, `1:17 PM -0400` and `10:17 AM PDT`.
- An answer is tied to its question only if it begins with `A.` or `A:`, even after a line number, and only its first passage is tied to the question's last. In other forms of interview, such as `Answer:`, `THE WITNESS:` or a bare `A`, and in the rest of a long answer, a sentence of four words is folded wherever you've read it.
- What a clear copy reveals in a dump of two files, it reveals in any larger dump. So does a copy with blackouts of its own, if the two have up to four blackouts between them in the text that's matched, neither hides just part of a word there, and the copy hides no whole sentence. A reference such as `12(b)(6)` counts as part of a word. Beyond that, the copy is looked for by the sentence's rarest words, in up to 100 sentences that have a blackout or are near one, and it can be missed. Its text is then still served as unread.
- A withheld paragraph is matched by the text around it, and a greeting and a signature aren't enough if the two messages' times differ. Beside a stock sentence, or in mail with no readable time, it can still raise false alerts. So can a signature that ends in a period, or another message that was sent within a day at nearly the same minute of any hour.
- A blackout at the start or the end of a file may reveal only the nearest sentence or paragraph that it hides. And a hidden sentence can be left out of an alert if it begins with all that its neighbor shows, as beside `The ████.`
- A long run of numbered items that are withheld whole needs the text on both sides to match. But if its items end in periods or blank lines, or the copy's have no periods, five of its numbers are enough, so another list can raise false alerts.
- In a log whose rows have two blackouts, a row also fits a run of several rows. That alerts as a long reading beside the right one.
- Rows that differ only inside a partly hidden word, as in `XXX-XX-6789`, are each compared with all the others. 2,000 such rows and their clear copy take over a minute.

NOTES.md says exactly what counts as a repeat and as a blackout, and how stamps and a message's time are read.

## What's proved

The proofs start from the words and symbols that were found in a document, and from the saved documents and marks. A "copy" below is a passage that the program takes for a repeat. That it has the same words is only tested. The proofs cover the runs that finish, and don't rule out a crash.

- **Numbers and negations.** Each word or symbol that was found is in one passage. Two passages are taken for repeats only if they have the same numbers, signs and negations, in the same order, unless both are taken for headers that have a time. Finding words, numbers and negations is only tested, and so is telling which passages are such headers.
- **Headers with one time.** Whatever else is in the dump, two headers that aren't the same word for word are taken for repeats only if they were found to have one time, to the second, one zone, and the same numbers, signs and negations in their other lines, in the same order. If the words there agree too, they're matched. Of headers that are the same word for word, one is read for all. Choosing that one, reading a time and its zone, telling them from the other lines, and folding the matched headers and their greetings are only tested.
- **Answers.** A passage that was found to be the answer to a question is taken for a repeat only of an answer to a repeat of that question. Finding answers, and showing the question with a new answer, are only tested.
- **What counts as read.** A passage counts as read exactly when you've marked every line of one of its copies. No line of a new document is marked when it arrives. Only `mark` and `unmark` save marks, and they change just the lines that are named. Reading the arguments that name those lines is only tested.
- **A batch.** Each document that `next` prints adds the most unread words to those before it, and is the earliest that does. A passage counts once, however often it's repeated. A batch is short only if no document would add a word. Counting the words of one passage is only tested.
- **Nothing unread is folded.** In `next` and `show`, each line of each passage is printed, or is in a fold that stands for a copy of that passage. Every line of such a copy was marked if the fold says "read", and was printed earlier in the same output if it says "shown above".
- **A fold's note.** Each line of text that it cites is in a copy that the fold stands for. It gives a file's number too if another document has that name. The rest is only tested: that it names the first two files, cites every line of the copies in them, and counts the others.
- **Lines are verbatim.** In `next` and `show`, an excerpt is its file's name, a range and any pages, and then each of those lines of the saved document, beside its number. Only control characters and the like are changed, by being spelled out. A passage's lines are counted by the line feeds before its first word and its last. Decoding a file, finding the document that `show` names, and `show --full` are only tested.
- **Stamps.** A line is taken for a stamp only if all of it fits a declared form, apart from white space at its ends. That every such line is found, and that no other text is left out, is only tested. `stamp` and `unstamp` change no document and no mark, and removing a form that was just added gives back the dump as it was.
- **Pages.** A line of text gets the first stamp below it that was found to name a page, and none if a form feed lies between. A run of lines gets the pages of its first and last lines of text, and none if any of its text has none. That an excerpt or an alert cites the pages of its own lines is only tested. So are telling which lines are text, and where in a line a form feed counts.
- **The command that ends a batch** names just the lines that were printed.
- **A delivery** leaves the earlier documents as they were, and then the dump has each file that was read, with its name and text, and nothing else new. Reading the files and saving the dump are only tested.

## What's only tested

- Finding words, numbers, negations and sentences, and recognizing repeats. About 600 numbers and negations are tried in drawn sentences that are misread, quoted and rewrapped, where each has to match its own copy and no other. NOTES.md has the differences that are ignored.
- That all documents are split with one table of repeats, and that each keeps its own passages.
- That familiar text is in fact folded, that a note cites only the first copy of each passage, and that its ranges are in order. Whole batches and notes are compared with slow models.
- The headings and the totals. What `list` prints is compared with a model, after drawn runs of the other commands.
- Finding revealed words and parts of words, and the words and lines that an alert quotes. On drawn texts, the search is compared with trying every pair of sentences, and a dump of two files with the same two in a crowd of near copies.
- Which alerts there are for hidden signatures, runs of hidden sentences, numbered lists and times in two forms. In drawn ones, a clear copy's alerts have to quote just what was hidden.
- Finding messages and their times, and which blackout and copy an alert cites. Drawn mailboxes are compared with trying every pair of messages.
- Reading across page breaks, finding headers, and which alerts a form newly raises. Drawn sentences are broken by pages and by plain line ends, and have to alert alike.
- That a kill, a power cut, a failing disk or a second command at the same time leaves the old state or the new one.
- Size. With 5,000 messages (17 MB) that each have blackouts, `add` and `reveals` take under 2 seconds, and the other commands half a second. 20,000 short messages from one sender, half of them withheld, are added in about a second. Declaring a stamp looks for alerts with it and without it, and takes about twice as long as `reveals`. The clear copy of a log with 8,000 blacked-out rows takes under 2 seconds, and twice the rows take about twice as long.
