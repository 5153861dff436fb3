# Reviews

## 2027-01-07, at 5601dad

Three bugs, all in alerts. I found no panic, lost mark, wrong batch or wrong folding of headers.

### What I tried
- 3,000 drawn pairs of headers, in each form of time, with the field moved, quoted or broken by a stamp, and 40 zones and remarks.
- 90 pairs of near copies that differ in a number, a sign or a negation, and 26 sentences rewrapped and quoted.
- Each word of 22 sentences blacked out in three ways, and about 170 handwritten lists, tables, forms and messages.
- 1,500 dumps added a file at a time, where the alerts of `add` had to agree with `reveals`, and 3,000 dumps of odd characters, run through `add`, `stamp`, `next` and its `mark`.
- 20 `add`s and 16 `mark`s at once, saved and delivered files cut short, links, `next` piped into `add`, and 25 kinds of large dump.

### Bugs
Put each text in a file of its own, and run `unread add hidden clear`.

**1. No alert for a blackout in quotation marks, if the quoted text ends in a digit.**

    hidden: The clerk wrote "████ paid the mayor $5,000" in her notes.
    clear:  The clerk wrote "Acme paid the mayor $5,000" in her notes.

It should alert to “Acme”, by SPEC.md and rule 6: the copies are the same but for the blackout. It prints no alert, and nor does `reveals`. With `in cash` for `$5,000`, it alerts. These are missed too:
- `"We paid ████'s firm $5,000"` in the same sentence, and a quotation that begins with `[REDACTED]` or `(b)(6)`.
- The quoted row `"Harbor paving","Main Street north","██/██/1970","paid"`, against `03/14/1970`. Without its quotation marks, it alerts. `"███-██-6789"` is missed in the same row.

Two smaller faults show in such text. `Call her on "(555) ███-4567" about the contract today.` alerts to “123-4567"”, with a stray mark. And after `"The Smiths' firm got the job in 2019"` is marked, the same words without quotation marks are still unread, though NOTES.md says that such a mark means inches only if none is open.

**2. In a numbered list, items that end in a blackout are missed when the next item does too.**

    hidden: 1. The paving contract goes to ████
            2. The sewer contract goes to ████
            3. The bridge is put off.
    clear:  1. The paving contract goes to Acme.
            2. The sewer contract goes to Beta.
            3. The bridge is put off.

It should alert to “Acme” and “Beta”, by rule 6. It alerts only to “Beta”, so the reporter has no reason to think that there's more. With a period after each bar, it finds both. Of five items that are withheld whole (`1. ████` to `5. ████`), between a clear sentence and a clear sixth item, it reveals only the last two.

**3. A hidden initial gives two alerts, which both quote words that were never blacked out.**

    hidden: The contract was signed by ████ █. ████ on Friday at city hall.
    clear:  The contract was signed by John Q. Roe on Friday at city hall.

It should reveal just “John Q. Roe”, since the rest shows in both copies. It prints `REVEALED: “John Q. Roe on Friday at city hall”` and `REVEALED: “The contract was signed by John Q. Roe”`. `█. ████` against `J. Roe` does the same.

### For the owner to decide
These follow from the rules as they're written, but could hurt a reporter. I saw each of them. README.md's limits don't mention the first five.

- **Should a header's time be one for alerts too?** The last ticket left alerts as they were. A message with `Sent: Tue 5/7/2019 1:17 PM` and the body `Hi Bob,` / `████` / `Thanks, Ann` gets no alert from a reply that quotes it clear under `Sent: Tuesday, May 07, 2019 1:17 PM`. Nor does its `To: ████`. With the time written alike, both alert. The ticket says that mail programs write the two differently as a matter of course.
- **Should each row of a table be matched by itself?** Rows without periods are one sentence. So a payroll of rows such as `████,Police Department,Officer,50000` reveals no name at all if the clear copy has one more row, one fewer, or one changed salary.
- **Should a greeting or a footer stop an alert?** With no blank line or period between, they're part of the sentence. `Hi Bob,` directly above `The contract goes to ████ on Friday.` gets no alert from that sentence alone.
- **Should a mark's column count?** These are folded as read, though they say the opposite: `Force was used: (•) Yes ( ) No` and `( ) Yes (•) No`; the votes `Ann Roe,x,,` and `Ann Roe,,x,`; the debit `"500",""` and the credit `"","500"`; and an amount that's moved to another column by spaces.
- **Should two or three Xs be a blackout in a number?** `(XXX) XXX-XXXX`, `XX/XX/XXXX` and `$XX,XXX` get no alert from a clear copy.
- **Numbers that are folded, despite rule 1.** A paragraph `> 50 ppm of lead in the well.` is folded with `50 ppm …`, and so are `-Rs 5` with `Rs 5`, `5 m` with `5 M`, and `1, 500` with `1 500`. So are real words that look alike, such as the states `NC` and `NE`, and a remark that looks like a zone, as in `1:17 PM EDT Wrong Time`.
- **Stamps at the top of pages** give the wrong page without a warning: text under `CITY-1` is cited as `CITY-2`.
- **False alerts.** Between two stock sentences, a withheld paragraph is “revealed” by any other message's text.
- **Slow logs.** 2,000 rows that differ only in `XXX-XX-6789` and their clear copy took 77 seconds, and every later `add` takes as long, even of nothing new. 8,000 rows of `The city paid $████ to ████ on invoice 17.` and their clear copy took 14 seconds, where README.md gives under 2 for a log of that size.
