# Reviews

## 2027-01-07, at 5601dad

Three bugs, all in alerts. I found no panic, lost mark, wrong batch or wrong folding of headers.

### What I tried
- 3,000 drawn pairs of headers, in each form of time, with the field moved, quoted or broken by a stamp, and 40 zones and remarks.
- 90 pairs of near copies that differ in a number, a sign or a negation, and 26 sentences rewrapped and quoted.
- Each word of 22 sentences blacked out in three ways, and about 170 handwritten lists, tables, forms and messages.
- 1,500 dumps added a file at a time, where the alerts of `add` had to agree with `reveals`, and 3,000 dumps of odd characters, run through `add`, `stamp`, `next` and its `mark`.
- 20 `add`s and 16 `mark`s at once, saved and delivered files cut short, links, `next` piped into `add`, and 25 kinds of large dump.

### Bugs
Put each text in a file of its own, and run `unread add hidden clear`.

**1. No alert for a blackout in quotation marks, if the quoted text ends in a digit.**

    hidden: The clerk wrote "████ paid the mayor $5,000" in her notes.
    clear:  The clerk wrote "Acme paid the mayor $5,000" in her notes.

It should alert to “Acme”, by SPEC.md and rule 6: the copies are the same but for the blackout. It prints no alert, and nor does `reveals`. With `in cash` for `$5,000`, it alerts. These are missed too:
- `"We paid ████'s firm $5,000"` in the same sentence, and a quotation that begins with `[REDACTED]` or `(b)(6)`.
- The quoted row `"Harbor paving","Main Street north","██/██/1970","paid"`, against `03/14/1970`. Without its quotation marks, it alerts. `"███-██-6789"` is missed in the same row.

Two smaller faults show in such text. `Call her on "(555) ███-4567" about the contract today.` alerts to “123-4567"”, with a stray mark. And after `"The Smiths' firm got the job in 2019"` is marked, the same words without quotation marks are still unread, though NOTES.md says that such a mark means inches only if none is open.

**2. In a numbered list, items that end in a blackout are missed when the next item does too.**

    hidden: 1. The paving contract goes to ████
            2. The sewer contract goes to ████
            3. The bridge is put off.
    clear:  1. The paving contract goes to Acme.
            2. The sewer contract goes to Beta.
            3. The bridge is put off.

It should alert to “Acme” and “Beta”, by rule 6. It alerts only to “Beta”, so the reporter has no reason to think that there's more. With a period after each bar, it finds both. Of five items that are withheld whole (`1. ████` to `5. ████`), between a clear sentence and a clear sixth item, it reveals only the last two.

**3. A hidden initial gives two alerts, which both quote words that were never blacked out.**

    hidden: The contract was signed by ████ █. ████ on Friday at city hall.
    clear:  The contract was signed by John Q. Roe on Friday at city hall.

It should reveal just “John Q. Roe”, since the rest shows in both copies. It prints `REVEALED: “John Q. Roe on Friday at city hall”` and `REVEALED: “The contract was signed by John Q. Roe”`. `█. ████` against `J. Roe` does the same.

### For the owner to decide
These follow from the rules as they're written, but could hurt a reporter. I saw each of them. README.md's limits don't mention the first five.

- **Should a header's time be one for alerts too?** The last ticket left alerts as they were. A message with `Sent: Tue 5/7/2019 1:17 PM` and the body `Hi Bob,` / `████` / `Thanks, Ann` gets no alert from a reply that quotes it clear under `Sent: Tuesday, May 07, 2019 1:17 PM`. Nor does its `To: ████`. With the time written alike, both alert. The ticket says that mail programs write the two differently as a matter of course.
- **Should each row of a table be matched by itself?** Rows without periods are one sentence. So a payroll of rows such as `████,Police Department,Officer,50000` reveals no name at all if the clear copy has one more row, one fewer, or one changed salary.
- **Should a greeting or a footer stop an alert?** With no blank line or period between, they're part of the sentence. `Hi Bob,` directly above `The contract goes to ████ on Friday.` gets no alert from that sentence alone.
- **Should a mark's column count?** These are folded as read, though they say the opposite: `Force was used: (•) Yes ( ) No` and `( ) Yes (•) No`; the votes `Ann Roe,x,,` and `Ann Roe,,x,`; the debit `"500",""` and the credit `"","500"`; and an amount that's moved to another column by spaces.
- **Should two or three Xs be a blackout in a number?** `(XXX) XXX-XXXX`, `XX/XX/XXXX` and `$XX,XXX` get no alert from a clear copy.
- **Numbers that are folded, despite rule 1.** A paragraph `> 50 ppm of lead in the well.` is folded with `50 ppm …`, and so are `-Rs 5` with `Rs 5`, `5 m` with `5 M`, and `1, 500` with `1 500`. So are real words that look alike, such as the states `NC` and `NE`, and a remark that looks like a zone, as in `1:17 PM EDT Wrong Time`.
- **Stamps at the top of pages** give the wrong page without a warning: text under `CITY-1` is cited as `CITY-2`.
- **False alerts.** Between two stock sentences, a withheld paragraph is “revealed” by any other message's text.
- **Slow logs.** 2,000 rows that differ only in `XXX-XX-6789` and their clear copy took 77 seconds, and every later `add` takes as long, even of nothing new. 8,000 rows of `The city paid $████ to ████ on invoice 17.` and their clear copy took 14 seconds, where README.md gives under 2 for a log of that size.

## 2027-01-07, second review, at f1d653d

Four more bugs, all in alerts. I found no panic, lost mark or wrong batch. The code is the same as in the review above, so its bugs stand.

### What I tried
- 2,000 drawn documents with whole sentences and parts of sentences hidden, rewrapped and quoted, in UTF-8 or UTF-16 and with either line end. Each clear copy folded with its other layout. 74 had wrong alerts, as in bugs 2 and 4.
- About 100 handwritten blackouts: beside abbreviations, over paragraph and page breaks, at a file's ends, and in addresses and forms.
- Mailboxes with blackouts and no clear copy. Large form letters, chats, transcripts and payrolls, and runs of 80,000 of one mark. None took 3 seconds.
- About 100 pairs of near copies, and empty, piped and oddly named or encoded files, with odd arguments.

### Bugs
Put each text in a file of its own, and `unread add` them. `¶` stands for a blank line.

**1. Hidden signatures above a footer flood the reporter with false alerts, though the dump has no clear copy.**

    mail: Please pay the paving bill this week. ¶ ████ ¶
          This message is confidential and may be privileged. ¶
          The picnic has been moved to Friday. ¶ ████ ¶
          This message is confidential and may be privileged.

There should be no alert, since both signatures are hidden, and "a copy that hides the same part reveals nothing". It prints `REVEALED: “This message is confidential and may be privileged. The picnic has been moved to Friday. ████”`, and says that the sentences around it match too. Headers with different times don't stop it:

    for i in $(seq 250); do
      printf 'From: ████\nSent: 5/%d/2019 1:%02d PM\nTo: Bob\nSubject: Invoice %d\n\n' $((i%28+1)) $((i*7%60)) $i
      printf 'Please pay invoice %d this week.\n\n████\n\n' $i
      printf 'This message is confidential and may be privileged.\n\n'
    done > mail

That gives 17,755 alerts. Ten messages give 81, and 5,000 give 368,134 (213 MB), so a real alert would never be seen. The same 250 messages in a file each give none. README.md warns of false alerts beside a stock sentence, but here no message has any text in the blackout's place.

**2. Hidden sentences in a row are missed.**

    hidden: The council met on Tuesday. ████ ¶ ████ ¶ Nobody else was told about it.
    clear:  The council met on Tuesday. Roe took a bribe. ¶ Acme paid it in cash. ¶ Nobody else was told about it.

It should reveal both sentences, by SPEC.md and rule 6. Each blackout hides a few words of one paragraph, and either alerts if it's the only one. It prints no alert at all, and the same goes for `████.`, `[REDACTED]` and `(b)(5)`. Inside one paragraph, a sentence can be dropped too:

    hidden: The council met on Tuesday. ¶ ████. ████. ████ kept the money in a safe. ¶ Nobody else was told about it.
    clear:  The council met on Tuesday. ¶ Roe took a bribe. Acme paid it in cash. Ann kept the money in a safe. ¶ Nobody else was told about it.

It reveals “Roe took a bribe” and “Ann”, but not “Acme paid it in cash”.

**3. A revealed name is cut at a title or an initial, and a second name then gets no alert.**

    hidden: The shot was fired on Friday by ████.
    clear:  The shot was fired on Friday by Ofc. Roe.
    later:  The shot was fired on Friday by Ofc. Poe.

It should reveal “Ofc. Roe” and “Ofc. Poe”, by rule 6 and "each different reading alerts once". It reveals “Ofc”. Adding `later` raises no alert, and `reveals` never mentions Poe. `Atty.` and `Rev.` are cut too. So are the initials L, V and X, though the other 23 aren't: `John L. Roe` gives “John L”, or “Roe” where it begins the sentence. The whole name is given if the sentence beyond it matches too.

**4. Alerts quote text that was never hidden, where a sentence begins with a blackout.** This is like the last review's bug 3, but has no hidden initial.

    hidden: The contract was given to ████. ████ signed it on Friday at noon.
    clear:  The contract was given to Acme Inc. Ann Roe signed it on Friday at noon.

It should reveal just “Acme Inc” and “Ann Roe”, since the rest shows in both copies. It prints “Acme Inc. Ann Roe signed it on Friday at noon” and “The contract was given to Acme Inc. Ann Roe”. `3 p.m.` does the same. This case has no abbreviation:

    hidden: The council met on Tuesday. ████. Nobody else was told about it. ¶ ████. ████ kept the money in a safe.
    clear:  The council met on Tuesday. Roe took a bribe. Nobody else was told about it. ¶ Acme paid it in cash. Ann kept the money in a safe.

Beside the three right alerts, it prints `REVEALED: “Nobody else was told about it”`.

### For the owner to decide
I saw each of these. README.md's limits mention none of them.

- **Should an answer be tied to its question?** Mark `Q. Did you attend the meeting?` / `A. Yes, I did.` / `Q. Did you take the money?` / `A. No, I did not.` A transcript with the two answers swapped, in which the witness admits taking the money, then gives "Nothing is unread." It follows from NOTES.md, since a sentence of four words is a repeat anywhere, and `A.` counts as a word.
- **How much does a blackout at the end of a file reveal?** `The council met on Tuesday. ¶ ████`, against a copy with three more paragraphs, reveals only the first, and doesn't say that there may be more. At the start of a file, it's only the last.
- **Should a blackout that begins inside a paragraph run past its end?** `He said that ████` gets no alert if it hides the next paragraph too, even when the sentences on both sides match.
- **Should an alert say when it guessed?** `We spoke with ████ of ████ on Friday at noon.` gives “the Chief”, “Police of Springfield”.
- **Should a hidden symbol alert?** A bar over just `+`, `☒` or `👍` gets no alert.
- **More pairs that are folded:** the loss `<500>` and `<500`; `10**3` and `10*3`; the columns `total;500;;` and `total;;;500`; the ratings `AA-` and `AA`; and `re-sign` and `resign`.
- **Repeats that are served again,** though NOTES.md reads as if they'd fold: `in formation`, `inthe`, `A11` for `All`, `0f`, `3PM` for `3pm`, and a stray period inside a sentence. A clear copy with `in formation` or `A11` also misses its alert.
- **Mixed encodings can hide a blackout.** If a file has more Windows-1252 bytes than UTF-8 characters beyond ASCII, its `████` is shown as `â–ˆâ–ˆâ–ˆâ–ˆ` and gets no alert, with no warning.
