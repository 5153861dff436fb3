# Unread Passages First

`unread` remembers which passages you've read in a growing document dump, and serves the documents that have the most fresh text.
