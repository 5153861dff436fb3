# Notes

## Rules that must always hold
1. Two passages that differ in a number or a negation are never folded together, whatever else is in the dump. A header block's time counts as rule 15 says.
2. Only text that I marked as read counts as read. Adding or displaying a document marks nothing.
3. A passage that I haven't read is never folded away, unless the same output has already shown it.
4. Every passage that I'm shown is verbatim, even in how a header writes its time, and cites the file and lines that it came from.
5. Each document of a batch is the one that adds the most unread text to those before it.
6. I'm told when another copy shows what was blacked out, even if that was only part of a word, or a whole paragraph of the same message.
7. A note that says "read" cites no line of text that I haven't marked, and one that says "shown above" cites none that wasn't shown above.
8. What a clear copy reveals doesn't depend on what else is in the dump.
9. An alert quotes whole words and numbers, verbatim.
10. A crash or a second command never loses my documents or my marks, or leaves half a delivery.
11. A greeting and a signature alone never make messages with different times copies of each other, unless the signature looks like a full sentence.
12. Only a whole line that fits a form I declared is left out as a stamp.
13. Declaring a form and removing it leaves every answer as it was.
14. A page that's cited is the page that the text is on.
15. Two header blocks are repeats if they give the same date, hour, minute, seconds and zone, in any form, and their other lines repeat in the same order. So are two that repeat word for word, even if the scanner misread a weekday or a month. Those whose times differ in any of those five parts are never folded together.
16. An answer to one question never counts as read for another. An answer is a passage that begins with `A.` or `A:`, even after digits and symbols such as `12` or `4:12`, but not as in `10:30 A.M.` Its question is the one passage before it, unless that's the lines that begin a message.

## Other rules
SPEC.md is a brief. Where it leaves a choice, the program shows text again rather than risk hiding it.

### Repeats
- A passage is a sentence, so that a quote of half a paragraph is recognized. A document made only of sentences that were read in different places counts as read.
- A small scanning error is only what a scanner does: look-alike letters, stray punctuation, and words that are split or run together. Any other changed letter makes a new passage, since "hired" and "fired" are one letter apart too.
- Case, quotation marks, `>` marks, line breaks, hyphens inside words and ordinary punctuation are ignored. Question marks, other symbols, and punctuation that belongs to a number are not. Nor is a pause after a negation, as in `No — charges were filed` or `No. Charges were filed`, or the case of a unit such as `mW` or `MB`. Those units are listed in src/terms.stet.
- A `>` that starts a line is a quote mark, unless an amount (`5`, `-.5`, `€5`), `$` or `=` follows it directly.
- A dash, a bracket, `>`, `~` or `^` belongs to an amount in digits that follows it, even past a currency, as in `-US$5` or `(USD 5)`, or if its digits are blacked out, as in `($███)`. All but the bracket also reach past quotation marks and emphasis. The currency codes are listed in src/amounts.stet.
- Two or more commas, or two or more tabs, count if an amount in digits comes right after them, and so does how many there are. The amount may have its signs, a bracket and a `"`. Tabs that begin a line don't count. They add no word, and `,,████` is filled by `,,500`.
- A comma between a word and an amount parts them, so `repair,500` is two words. `2019,500` is one.
- Before a number that's spelled out, only `>` and `~` count, and the dash of a range such as `five–ten` or `I-II`.
- A quotation mark after a digit means feet or inches, unless one of its kind, single or double, is open. So `"a 5" gap"` reads as `a 5 gap`.
- The look-alikes are `l i 1 |`, `o 0`, `s 5`, `m rn` and `w vv`. After a word's first letter, so are `h b`, `e c`, `n u`, `d cl` and `th tli`. So a space that's lost or added before b, c, d or u can make a passage new.
- Some common words that look like others, such as "modem" and "fall", only match themselves. The list is in src/terms.stet, and a pair of real words that it lacks is folded.
- A Roman numeral that looks like a smaller one or two, as `xl` looks like `xi` and `iv` like `i v`, only matches itself too, though a lone `l` is a misread `I`. And `UN` in capitals is never taken for the start of a word such as "unapproved".
- A number's digits are never corrected, so `1OO` isn't `100`. A word with a stray 0, 1 or 5, such as `appr0ved`, is a word.
- The lists of negations, number words and abbreviations are English.
- A run of sentences that have under four words each, such as "Approved. Thanks, Ann", is one passage. It's a repeat only between the same two sentences.
- A question and its answer repeat only as a pair. If either is short, the pair needs its neighbors too. Pairs that share a passage repeat all together or not at all.
- The lines that begin a message are one passage and one sentence, whatever their length and punctuation. They never join the text before or after them, and they're a repeat whatever is around them.
- The first copy of a passage in the dump gives its number of words.
- A line that's just `Original Message` or `Forwarded message` between dashes, in any case, quoted or not, is read as a blank line.

### Stamps and pages
- A form is for later deliveries too. Its `#` takes only the digits 0 to 9, and the rest must match exactly. White space at the ends of a line or a form is ignored, but `>` marks aren't. A form has to have a letter.
- A stamp holds no passage and no words. It's printed only where a blank line would be, and the words that an alert quotes leave it out.
- A page break is a run of stamps and blank lines that has a stamp. It's read as a plain line end if the line before it has 50 bytes or more, or the line after begins with a lowercase letter, leaving out `>` marks and white space at their ends. Any other is read as a blank line, except in a header block.
- In a header block, it's a line end if the block goes on after it to a field that it doesn't have yet. Those are the seven that can begin a block, and `Attachments`, `Importance`, `Sensitivity`, `Categories`, `Reply-To` and `Message-ID`.
- A line of text is on the page of the first stamp below it whose form has a `#`. It has no page if there's none, or if a form feed lies between the start of its text and that stamp. Any line but a stamp or one that's read as blank is text here, even `-----`.
- Only an excerpt's citation and both of an alert's have pages. They add the first and last page of their lines of text, or one if the two stamps read the same. They add nothing if any of those lines has no page.
- `stamp` doesn't alert again to the same words for the same blackout, and `unstamp` prints no alerts.

### Reading
- Lines are shown whole, so a line is folded only if all its passages are familiar.
- For each file that it names, a fold's note cites just the lines of the copies that it stands for, in ascending order, as in `a.txt:1-3,5`. Ranges are joined where they overlap or touch, or where the lines between them hold no passage, as blank lines and `-----` don't.
- If several documents have one name, a note gives the number too, as in `read in a.txt:1 (document 1)`.
- To `mark` and `unmark`, `3` and `9:30` always mean a document's number, and its line. A file with such a name is written `./9:30`. If there are files named `a` and `a:1`, then `a:1` is refused.
- After `unmark`, a passage stays read if another copy of it is marked.
- Control characters other than tab, and marks that change the direction of text, are shown as in `<U+001B>`.

### Blackouts
- A blackout is a bar such as `████` or `░░░░`, four or more Xs, `REDACTED`, a short label in brackets or braces with "redacted" or "withheld" (even misread), or an exemption. Each counts as one word. A label in square brackets may have punctuation, as in `[REDACTED-PII]`. Blank space, `b6`, `xxxx` and `▬▬▬` aren't blackouts.
- An exemption has a number from 1 to 9, and is written as `(b)(6)`, `(B)(6)`, `(b)(7)(C)`, `b(6)`, `b(7)(C)`, `[b6]` or `[b7C]`. `b(6)` has to be a word of its own. Exemptions may be run together or joined by `/`, and one may go on with `(7)` and a letter from A to F, directly or after a comma, semicolon or slash, as in `(b)(6), (7)(C)`. `B(6)` and `[B6]` are text, and `(b)(6) (7)(C)` ends at its space.
- `552(b)(6)`, `552(B)(6)` and `26(a)(2)(B)(1)` are references. After any other number, as in `20(b)(6)`, an exemption alerts if another copy has a longer number there, such as `2019`, and not for `20(c)`. So a reference that's renumbered from `1(b)(2)` to `12(b)(2)` raises a false alert.
- Any blackout may hide the start, the end or the middle of a word or a number. `UNREDACTED` and `NON-REDACTED` are ordinary words.
- An alert quotes each word or number that a blackout touches once and whole, as the clear copy spells it, with its hyphens, separators, currency, signs and `'s`. So `$40,███` gives “$40,500”, and `██'s` gives “Acme Inc.'s”. A date and a mail address are one word each. A comma that can't be inside a number, as in `2019,500`, ends it.
- No other punctuation is quoted at either end. A dash is a minus only if it's short and touches just the amount. Brackets around just an amount are both quoted, as in “($9,000)”, and a bracket at an end whose partner is outside the quote is left out. One in the middle stays, and gets its partner if that's next to the quote, as in “Ann (the mayor)”.
- The part that's left showing has to agree, by the rules for repeats, so `ex-████` is filled by "extra" too. A copy that hides the same part reveals nothing, and one that hides less reveals the rest.
- `Ann ███` and `███ Roe` don't reveal each other, since no word between the blackouts shows that the copies agree.
- A copy's blackout doesn't show where a fill begins. If the copy goes straight on from it with the text that follows the other's, it reveals nothing. Nor does a fill that follows such a blackout or begins the match, and ends in a hidden sentence, unless the copies share a word before it, both begin their files, or follow the same sentence.
- A partly hidden word that begins or ends the matched text is filled from one sentence.
- A copy has to share at least five words with the blacked-out text, not counting pieces such as `'s`, and agree with all of its sentence that both show. A shorter sentence is matched with its neighbors. An alert says whether the neighbors matched.
- Hidden sentences in a row are one blackout. A blackout is filled with up to 200 words and symbols from one paragraph. If it's a paragraph by itself, or one ends inside it, it may be filled with several, and up to 2,000. A whole sentence that could be under hidden sentences or under the next sentence's blackout is quoted for the former.
- An item's number is a number and a period that begin a sentence. So is one that begins a line or follows a blackout, if it counts on from the last such number, and a `1.` that begins a line. For alerts, it makes no difference whether a copy has it at the end of one sentence or the start of the next, or lacks the one that follows a match of whole items. Where two copies differ so, they have to begin at the same item, and item numbers aren't among their five words.
- A run of numbered items that each show under five words is also matched as a whole, by the text on both sides. Each item gets its own alert. If it has no period, the lines that are cited for it end with the next item's number.
- Each different reading alerts once, whichever copy came first, however often it's quoted and however its copies write a time. It cites a blackout and a copy whose times are known and don't differ, if there are any, however long the sentence is. Next come those whose neighbors match, and then the earliest blackout and copy.
- An alert cuts a line 200 bytes from the text that it's about, and marks the cut with `…`.

### Messages and their times
- A message begins at a block of header lines that has `From:`, or at `On … wrote:`, on one line or two. Either may be quoted. It runs until the next one begins, or until a line has another number of `>` marks than its first line of text. Blank lines don't count for that.
- A block begins with `From`, `Sent`, `Date`, `To`, `Cc`, `Bcc` or `Subject`, in any case, and even if it's misread or written as `*From:*`. It ends at a blank line, or where one of those comes again. A header goes on to the next line if that's indented, or if its own has 50 bytes or ends in `,` or `;`. After 50 bytes, that line may have lost its quote marks.
- Past a block's last field, 50 bytes aren't enough if a full sentence follows: the next line doesn't begin with a lowercase letter, and it or a later line that would be taken in ends in `.`, `?` or `!` after five words or more.
- A message's time is on its `Sent:` or `Date:` line, or in `On … wrote:`, as `May 7, 2019 1:17 PM`, `May 7, 2019, at 1:17 PM`, `5/7/2019 1:17 PM` (month first) or `7 May 2019 13:17`. Each may have a weekday, seconds and a zone. The weekday and commas are ignored, and a name may be cut to three letters or more. There's no time outside a message, or where it's missing, impossible, even partly blacked out, or in another form, such as `5/7/19 1:17 PM` or `5/7/2019 13:17`.
- What follows a header's time is its zone only if all of it surely is one: codes listed in src/zones.stet, offsets such as `-0400` or `GMT+2`, and a name of capitalized words that ends in `Time` or follows `(UTC…)` or `(GMT…)`. A name has no number or negation, and may end as in `(US & Canada)`. Other text that begins like a code or has the word `Time`, such as `EDT NOT SENT`, is compared with the other lines, where it stands. After anything else, such as `or so`, the time isn't read.
- Headers that repeat word for word all get the time of the cleanest of them, which is the first with a readable time and the longest zone.
- To tell messages apart, two times differ if their dates are more than a day apart, or their minutes more than one, with 59 next to 00. Hours and zones are ignored, and text with no time differs from none.
- If a blackout's sentence shows under five whole words, a match by its neighbors doesn't count where the blackout's time differs from that of the first word that's revealed. If the copy shares no word before the blackout, the time of the words after it mustn't differ either. It counts anyway if the sentence directly before or after the blackout's is a full one in the blacked-out copy, and the other shows five of its words.
- Such a full sentence has five words or more, and ends in `.`, `?` or `!`, even inside a quotation mark or a bracket, or begins with `- `, `* ` or `•`. A signature such as `Ann Roe, Acme Paving Inc.` is one too. And a blackout with no blank line before a signature of five words matches at any time, since they're one sentence.
- Of two readings that end at one place, the shorter is taken. But if the times rule that out, and the longer begins in clear text at the blackout's own time, it's the longer, as when a withheld text quotes an older message.

### Deliveries
- A file with the path and text of an earlier one isn't added again. If its text has changed, it's a new document, and the two are told apart by number.
- A file that can't be read fails the whole delivery. One that isn't plain text, or a link or special file inside a folder, is named and skipped.
- The dump's own files are left out of a delivery without a word. Other files in its folder are added.
- If the saved documents are removed or replaced by older ones, `add` is refused while any of the lost ones has marks, since a new document would get them.
- Text is read as UTF-8, as UTF-16 if it has a byte-order mark, or else as Windows-1252.
- Citations refer to a file as it was delivered, even if it's later changed or moved.
