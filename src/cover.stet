// Picks a few words that between them show everything that any word can show. The things to show
// are numbered.

// A broken glyph is one that's drawn without a part.
pub data Candidate { word: Text, shows: List<Size>, has_broken_glyph: Bool = false }

// `reasons` are the things that this word is the first of the chosen ones to show.
pub data Sample { word: Text, shows: List<Size>, reasons: List<Size> }

// Each chosen word is a candidate, and does show what it's said to.
pub spec fn is_drawn_from(samples: [Sample], candidates: [Candidate]) -> Bool {
  every sample in samples {
    (any candidate in candidates {
      candidate.word == sample.word and candidate.shows == sample.shows
    }) and every thing in sample.reasons { sample.shows.has(thing) }
  }
}

// No word could be left out, since each has a reason that no other word shows.
pub spec fn has_no_spare(samples: [Sample]) -> Bool {
  every at in 0..samples.size {
    any thing in samples[at].reasons {
      every other in 0..samples.size { other == at or not samples[other].shows.has(thing) }
    }
  }
}

// Words that show more come first, and a tie goes to the earlier candidate. Finding the very fewest
// is NP-hard, so this doesn't try.
pub fn choose(candidates: [Candidate]) -> List<Sample> {
  // Whatever some word shows is given as the reason for a chosen word.
  claim every candidate in candidates {
    every thing in candidate.shows {
      any sample in result { sample.reasons.has(thing) }
    }
  }

  claim is_drawn_from(result, candidates)
  claim has_no_spare(result)

  with_reasons(needed(candidates, Set()))
}

// Picks words for all that isn't `known`, which is what's shown already. A word gets no credit for
// those things.
pub fn needed(candidates: [Candidate], known: Set<Size>) -> List<Candidate> {
  claim every thing: Size {
    if not known.has(thing) { is_shown(result, thing) == is_shown(candidates, thing) }
  }

  claim every candidate in result { candidates.has(candidate) }
  claim every at in 0..result.size {
    any thing in result[at].shows { not known.has(thing) and is_only(result, at, thing) }
  }

  // All the candidates follow the favorites, so nothing is lost however those were chosen.
  ranked = favorites(candidates, known).map(at => copy candidates[at]) + candidates
  without_spares(ranked, known)
}

// Keeps taking the word that shows the most that's new. A word's gain can only fall, so the heap
// holds old gains, and only the one on top is counted again.
fn favorites(candidates: [Candidate], known: Set<Size>) -> List<Size> {
  var waiting = Heap<Bid>(), shown = copy known, picks = List<Size>()
  for at, candidate in candidates {
    waiting.push(Bid { gain: candidate.shows.size, at }, Bid.beats)
  }

  while waiting.pop(Bid.beats) is some(bid) {
    gain = candidates[bid.at].shows.count(thing => not shown.has(thing))
    if gain == 0 { continue }
    if gain < bid.gain {
      waiting.push(Bid { gain, at: bid.at }, Bid.beats)
    } else {
      picks.push(bid.at)
      shown.extend(candidates[bid.at].shows)
    }
  }

  picks
}

data Bid { gain: Size, at: Size }

fn Bid.beats(self, other: Bid) -> Bool { (@gain, other.at) > (other.gain, @at) }

// Goes from the last word to the first, and keeps one only if it's the last chance to show
// something. That also drops a favorite that later picks have made needless.
fn without_spares(ranked: [Candidate], known: Set<Size>) -> List<Candidate> {
  claim every thing: Size {
    if not known.has(thing) { is_shown(result, thing) == is_shown(ranked, thing) }
  }

  claim every candidate in result { ranked.has(candidate) }
  claim every at in 0..result.size {
    any thing in result[at].shows { not known.has(thing) and is_only(result, at, thing) }
  }

  first = first_showings(ranked)
  var kept = List<Candidate>(), shown = copy known
  spec var own = List<Size>()  // for each kept word, the thing that only it shows
  for at, candidate in reverse ranked {
    invariant every thing: Size {
      shown.has(thing) == (known.has(thing) or is_shown(kept, thing))
    }

    invariant every thing, position in first { position < at or shown.has(thing) }
    invariant every word in kept { ranked.has(word) }
    invariant own.size == kept.size
    invariant every k in 0..kept.size {
      kept[k].shows.has(own[k])
        and not known.has(own[k])
        and is_only(kept, k, own[k])
        and first.has(own[k])
        and first[own[k]] >= at
    }

    if candidate.shows.first_where(thing => first[thing] == at and not shown.has(thing))
        is some(reason) {
      spec own = own + [reason]
      kept.push(candidate)
      shown.extend(candidate.shows)
    }
  }

  kept.reversed()
}

pub spec fn is_shown(words: [Candidate], thing: Size) -> Bool {
  any candidate in words { candidate.shows.has(thing) }
}

spec fn is_only(words: [Candidate], at: Int, thing: Size) -> Bool {
  every other in 0..words.size { other == at or not words[other].shows.has(thing) }
}

// Returns the position of the first word that shows each thing.
fn first_showings(words: [Candidate]) -> Map<Size, Size> {
  claim every thing, at in result { at < words.size and words[at].shows.has(thing) }
  claim every at in 0..words.size {
    every thing in words[at].shows { result.get(thing) is some(first) and first <= at }
  }

  var first = Map<Size, Size>()
  for at, candidate in words {
    for thing in candidate.shows {
      if not first.has(thing) { first[thing] = at }
    }
  }

  first
}

fn with_reasons(chosen: [Candidate]) -> List<Sample> {
  claim result.size == chosen.size
  claim every at in 0..chosen.size {
    result[at].word == chosen[at].word and result[at].shows == chosen[at].shows
  }

  claim every sample in result {
    every thing in sample.reasons { sample.shows.has(thing) }
  }

  claim every thing: Size {
    if is_shown(chosen, thing) {
      any sample in result { sample.reasons.has(thing) }
    }
  }

  claim every at in 0..chosen.size {
    every thing in chosen[at].shows {
      if is_only(chosen, at, thing) { result[at].reasons.has(thing) }
    }
  }

  first = first_showings(chosen)
  List.filled_by(chosen.size, at => {
    Candidate { word, shows, .. } = chosen[at]
    Sample { word, shows, reasons: shows.filter(thing => first[thing] == at) }
  })
}
