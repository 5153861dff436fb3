// Blackouts that hide whole sentences and paragraphs.
import /src/reveals { find }
import ./helpers { Cover, dump_of, found, numbered_words }

data Covered { cover: Cover, ends_paragraph: Bool }
type CoveredStory = List<Covered> where it.size <= 5

const two_paragraphs =
  "We met at the dock.\n\nHe took a bribe.\n\nI saw it happen.\n\nThen we all went home."

test "whole sentences and paragraphs are revealed" {
  story = "We met at the dock.\n\nHe took a bribe. I saw it.\n\nThen we all went home."
  expect found([
    story.replace("He took a bribe. I saw it.", each("██\n██", "██.\n\n██.", "(b)(5), (b)(6)")),
    story,
  ]).map(one => copy one.cut(' ').1 else "") == ["1:3 He took a bribe. I saw it"]
  expect found([story.replace("We met at the dock.", "███"), story])
    == ["0:1 1:1 We met at the dock"]
  expect found([story.replace("Then we all went home.", "███"), story])
    == ["0:5 1:5 Then we all went home"]
}

test "the second of two hidden sentences is quoted, though a blackout comes next" {
  story =
    "The council met on Tuesday.\n\n* kept the money in a safe.\n\nNobody else was told about it."
  texts = ["████. ████. ████", "Roe took a bribe. Acme paid it in cash. Ann"].map(
    words => story.replace("*", words)
  )
  expect found([texts[0], texts[1]])
    == ["0:3 1:3 Roe took a bribe. Acme paid it in cash", "0:3 1:3 Ann"]
}

test "hidden sentences that begin a file are each revealed, if a blackout comes next" {
  expect found([
    "██. ██. ██ kept the money in a safe.",
    "Roe lied. Acme paid. Ann kept the money in a safe.",
  ]) == ["0:1 1:1 Roe lied", "0:1 1:1 Acme paid", "0:1 1:1 Ann"]
}

test "a hidden sentence is quoted, though the copy hides the one before it and its period" {
  expect found([
    "We met. ██. The ██ kept the money in a safe. We left.",
    "██ The firm paid. The mayor kept the money in a safe. We left.",
  ]).has("0:1 1:1 firm paid. The mayor")
}

test "however sentences and paragraphs are hidden, a clear copy's alerts quote just what was" (
  story: CoveredStory,
  begins_paragraph: Bool,
) {
  opening = "The council met on Tuesday.{if begins_paragraph { "\n\n" } else { " " }}"
  var dark = copy opening, shown = copy opening, secrets = List<Text>()
  for at, sentence in story {
    stop = if sentence.ends_paragraph { ".\n\n" } else { ". " }
    (text, words) = sentence.cover.of_sentence(20 + at)
    dark.add(text + stop)
    shown.add(Cover.nothing.of_sentence(20 + at).0 + stop)
    secrets.append(words)
  }

  ending = "Nobody else was told about it."
  quotes = find(dump_of([dark + ending, shown + ending])).flat_map(one => copy one.words)
  expect numbered_words(quotes) == secrets
}

test "a hidden paragraph is revealed, though an earlier copy has run it into the one before" {
  expect found([
    "We met at the dock. ███\n\nThen we all went home.",
    "We met at the dock.\n\n███\n\nThen we all went home.",
    two_paragraphs,
  ]) == ["1:3 2:3-5 He took a bribe. I saw it happen"]
}

test "however another blacked-out copy is broken up, it takes no alert away" {
  breaks = [" ", ". ", ".\n\n", "\n\n"]
  copies =
    [0, 1].map(_ => "We met at the dock{each(breaks)}███{each(breaks)}Then we all went home.")
  both = find(dump_of([copies[0], copies[1], two_paragraphs]))
  for one in find(dump_of([copies[1], two_paragraphs])) {
    expect both.any(other => other.words == one.words)
  }
}

test "a copy that hides the sentence before a blackout still reveals it" {
  (lead, shown, words) = each(
    ("", "██\n\nThen we all lied.", "Then we all lied"),
    ("", "See below.\n\n██\n\nHe paid ██.", "He paid ██"),
    ("", "██\n\nHe lied.\n\n██", "He lied. ██"),
    ("It was late.\n\n", "It was late.\n\n██\n\nHe lied.\n\n██", "He lied. ██"),
    ("It was late.\n\nIt rained. ", "It was late.\n\n██\n\nHe lied.\n\n██", "He lied. ██"),
  )
  texts =
    ["{lead}We met at the dock.\n\n██", copy shown].map(text => "{text}\n\nThen we all went home.")
  expect find(dump_of([texts[0], texts[1]])).any(one => one.words == [words])
}

test "a fill that follows a copy's blackout may begin like the text after it" {
  expect found([
    "We met at the dock.\n\n██. The ██ kept the money in a safe.",
    "██\n\nThe firm paid in cash. The mayor kept the money in a safe.",
  ]).has("0:3 1:3 The firm paid in cash")
}

test "one shared word shows where a fill begins" {
  expect found([
    "It was late. We met Bob.\n\n██\n\nThen we all went home.",
    "See below. We met ██\n\nHe lied. ██\n\nThen we all went home.",
  ]).has("0:3 1:3 He lied. ██")
}
