// Finds the words that a proposal quotes in its target. `name` is the target's, for messages.
import ./motions { Span, Splice }
import ./proposals { Proposal, Rewording }
import ./words { Word, paragraph_break }

pub fn locate(proposal: Proposal, rewording: Rewording, name: Str, target_words: [Word]) -> Splice {
  // It strikes just the words that the mover named, between those that were quoted around them.
  claim if succeeds { is_placed_as_asked(rewording, target_words, result.struck) }

  after = words.split(rewording.after)
  strike = words.split(rewording.strike)
  before = words.split(rewording.before)
  quoted = after + strike + before
  start = match words.occurrences(target_words, quoted)[..] {
    [only] => only
    [] => fail proposal.mistake(
      "“{words.join(quoted)}” isn't in {name}, as {quoted_version(proposal)}"
    )
    else => fail proposal.mistake(
      "“{words.join(quoted)}” is in {name} more than once, so quote more with \"after:\" or \"before:\""
    )
  }

  struck = Span { from: start + after.size, to: start + after.size + strike.size }
  if not strike.is_empty() { return Splice { struck, needed: struck } }
  needed = Span {
    from: if after.is_empty() { struck.from } else { struck.from - 1 },
    to: if before.is_empty() { struck.to } else { struck.to + 1 },
  }

  Splice { struck, needed }
}

fn quoted_version(proposal: Proposal) -> Text {
  if proposal.reading == 1 { return "that was first written" }
  "that stands at the start of reading {proposal.reading}"
}

pub fn locate_paragraph(
  proposal: Proposal,
  after: Text,
  name: Str,
  target_words: [Word],
) -> Splice {
  // It goes just after the words that the mover quoted, strikes none and splits no paragraph.
  claim if succeeds {
    is_placed_as_asked(Rewording { after }, target_words, result.struck)
      and (result.struck.to == target_words.size
        or target_words[result.struck.to] == paragraph_break)
  }

  splice = locate(proposal, Rewording { after }, name, target_words)
  if target_words.get(splice.struck.to) is some(next) and next != paragraph_break {
    fail proposal.mistake("“{after}” doesn't end a paragraph of {name}")
  }

  Splice { ..splice, layout: :inserted_paragraph }
}

spec fn is_placed_as_asked(rewording: Rewording, target_words: [Word], struck: Span) -> Bool {
  (after, strike) = (words.split(rewording.after), words.split(rewording.strike))
  struck.to - struck.from == strike.size
    and words.is_at(target_words, after, struck.from - after.size)
    and words.is_at(target_words, strike, struck.from)
    and words.is_at(target_words, words.split(rewording.before), struck.to)
}
