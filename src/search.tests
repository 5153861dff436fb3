import ./dump { DeliveredFile, Dump }
import ./tokens { Token }

// Few words, so that texts often agree. Some of them can be run together to make others.
table Piece | text: Str {
  we        | "we "
  paid      | "paid "
  river     | "river "
  side      | "side "
  riverside | "riverside "
  bank      | "bank "
  riverbank | "riverbank "
  phrase    | "so the city paid for "
  amount    | "$1,500 "
  owned     | "Acme-owned "
  reference | "12(b)(6) "
  sent      | "\n\nSent: 5/7/2019 1:17 PM\nFrom: river "
  dated     | "\n\nDate: 7 May 2019 13:17\nFrom: river "
  item_one  | "\n1. "
  item_two  | "\n2. "
  stop      | ". "
  blank     | "\n\n"
}

// What a copy does to a piece. `under_last` leaves it out, as if the blackout before it hid it too.
type Damage = hidden | under_last | start_hidden | end_hidden | run_on | split | stop | retimed
type Damages = List<(u8, Damage)> where it.size <= 5
type Story = List<Piece> where 1 <= it.size <= 14

fn damaged(story: Story, damages: Damages) -> Text {
  var parts = story.map(piece => copy piece.text)
  for (place, damage) in damages {
    at = Int(place) % story.size
    text = story[at].text
    parts[at] = match damage {
      :hidden => "██ "
      :under_last => ""
      :start_hidden => "██{text[text.size / 2..]}"
      :end_hidden => "{text[..text.size / 2]}██ "
      :run_on => copy text.trim_end()
      :split => "{text[..text.size / 2]} {text[text.size / 2..]}"
      :stop => "{text}. "
      :retimed => text.replace(Piece.sent.text, Piece.dated.text)
    }
  }

  parts.join("")
}

// README.md says which copies are always found. `other` is the rest of the copy's document.
fn is_promised(clue: [Token], other: [Token]) -> Bool {
  if not other.any(token => token.may_hide()) { return true }
  both = clue + other
  for at, token in both {
    if not token.may_hide() { continue }
    next = both.get(at + 1)
    if token.link is not :apart or (next is some(after) and after.link is not :apart) {
      return false
    }

    if at >= clue.size and token.opens is not :nothing and next?.opens != :nothing { return false }
  }

  both.count(token => token.may_hide()) <= 4
}

// Aligns each stretch of up to three sentences with each sentence.
fn check_against_all_pairs(texts: [Text]) {
  var dump = Dump.new()
  dump.add_delivery(texts.map(text => DeliveredFile { name: "", text }))
  corpus = Corpus.new(dump)
  var clues = List<Stretch>()
  for first in 0..corpus.sentences.size {
    for more in 0..3 {
      clues.push(Stretch { first, last: corpus.neighbor(first, more) else break })
    }
  }

  found = candidates(clues, corpus)
  for id, clue in clues {
    text = corpus.tokens_of(clue.first, clue.last)
    for start in 0..corpus.sentences.size {
      other = corpus.tokens_from(start)
      if not is_promised(text, other) { continue }
      if matching.align(clue, start, corpus) is not none {
        expect (texts, clue, start, found.of(id).has(start)) == (texts, clue, start, true)
      }
    }
  }
}

test "each sentence that a text can be aligned with is a candidate" (
  story: Story,
  damages: [Damages; 3],
) {
  lead = each("", "So the city paid for ", "1. So the city paid for ")
  check_against_all_pairs(damages.map(some_of => lead + damaged(story, some_of) + "it all."))
}

test "a blackout's longest fill is within reach" {
  (blackout, words) =
    each((" ██ ", 200), (" Ac██ ", 199), (".\n\n██\n\n", 2000), (". ██\n\n██. ", 1000))
  check_against_all_pairs([
    "So the city paid for it{blackout}and we left",
    "So the city paid for it{blackout.replace("██", " word".repeat(words))}and we left",
  ])
}

test "a reference that could be a blackout doesn't count against a clear copy" {
  text = "So " + "* cited 12(b)(6) and ".repeat(6) + "* 12(b)(6) won."
  var dump = Dump.new()
  dump.add_delivery(["██", "Ann"].map(name => DeliveredFile {
    name,
    text: text.replace("*", name),
  }))

  expect candidates([Stretch { first: 0, last: 0 }], Corpus.new(dump)).of(0).has(1)
}
