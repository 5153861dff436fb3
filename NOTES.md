# Notes

## Open questions
SPEC.md is a brief. Where it leaves a choice, the program shows text again rather than risk hiding it.

- **How large is a passage?** It's a sentence, so that a quote of half a paragraph is recognized. The price is that a document made only of sentences that were read in different places counts as read.
- **What is a small scanning error?** Only what a scanner does: look-alike letters, stray punctuation, and words that are split or run together. Any other changed letter makes a new passage, since "hired" and "fired" are one letter apart too.
- **What if the clear copy came first?** The spec asks for an alert when a later copy reveals words. The reporter is also told when a later copy blacks out words that an earlier one shows.

## Rules that must always hold
1. Two passages that differ in a number or a negation are never folded together.
2. Only text that I marked as read counts as read. Adding or displaying a document marks nothing.
3. A passage that I haven't read is never folded away, unless the same output has already shown it.
4. Every passage that I'm shown is verbatim, and cites the file and lines that it came from.
5. Each document of a batch is the one that adds the most unread text to those before it.
6. I'm told when another copy shows words that were blacked out.
7. A crash or a second command never loses my documents or my marks, or leaves half a delivery.
