// Works out which of the source's channels feed each of the target's, and at what gains.

import ../layouts/layout { Layout, Speaker, max_speakers }
import ../layouts/mixing { Divisor, Gain, Mix, Mixing, divisor_for, mixes, total_of }

// One of the source's channels, as a part of a sum.
pub data Term { channel: Size, gain: Gain }

pub type Feed =
  | silent
  | direct(Size)  // This channel of the source is converted as it is without mixing.
  | sum(List<Term>, Divisor)

// Returns a feed for each of the target's channels.
pub fn between(source: Layout, target: Layout, mixing: Mixing) -> List<Feed> {
  claim never panics
  claim result.size == target.speakers.size
  claim every channel, feed in result { feed == feed_of(source, target, mixing, channel) }

  mixed = mixes(source, target, mixing)
  divisor = divisor_for(source, mixed, mixing)
  var feeds = List<Feed>()
  for channel, route in source.routes_to(target) {
    feeds.push(feed_from(terms_into(target.speakers[channel], route, source, mixed), divisor))
  }

  feeds
}

// `route` is the speaker's own channel in the source.
fn terms_into(speaker: Speaker, route: Size?, source: Layout, mixed: [Mix]) -> List<Term> {
  require mixed.size <= max_speakers, every mix in mixed { source.speakers.has(mix.speaker) }

  claim never panics
  claim result.size <= 1 + mixed.size
  claim if route == source.channel_of(speaker) {
    total_gain(result) == total_of(speaker, source, mixed)
  }

  claim every term in result {
    term.channel == route or any mix in mixed {
      mix.into.has(speaker) and term.channel == source.channel_of(mix.speaker)
    }
  }

  claim every term in result {
    term.gain == 1 or any mix in mixed { term.gain == mix.gain }
  }

  claim if mixed.is_empty() {
    result == match route {
      some(channel) => [Term { channel, gain: 1 }]
      none => []
    }
  }

  var terms = List<Term>()
  if route is some(channel) { terms.push(Term { channel, gain: 1 }) }
  for mix in mixed {
    if not mix.into.has(speaker) { continue }
    channel = source.speakers.find(mix.speaker) else panic("only the source's speakers are mixed")
    terms.push(Term { channel, gain: mix.gain })
  }

  terms
}

fn feed_from(take terms: List<Term>, divisor: Divisor) -> Feed {
  if terms.is_empty() { return :silent }
  if terms is [term] and term.gain == divisor { return :direct(term.channel) }
  :sum(terms, divisor)
}

// What feeds one of the target's channels.
pub spec fn feed_of(source: Layout, target: Layout, mixing: Mixing, channel: Int) -> Feed {
  opaque

  claim every from: Int {
    if result.has(from) { 0 <= from < source.speakers.size }
  }

  speaker = target.speakers.get(channel) else return :silent
  mixed = mixes(source, target, mixing)
  terms = terms_into(speaker, source.channel_of(speaker), source, mixed)
  feed_from(terms, divisor_for(source, mixed, mixing))
}

// Whether one of the source's channels is a part of this feed.
pub spec fn Feed.has(self, channel: Int) -> Bool {
  match self {
    :silent => false
    :direct(only) => only == channel
    :sum(terms, _) => any term in terms { term.channel == channel }
  }
}

pub spec fn total_gain(terms: [Term]) -> Int { terms.sum(term => term.gain.units) }

// A feed has only the speaker's own channel and those that are mixed into it.
pub proof fn terms_are_mixed(source: Layout, target: Layout, mixing: Mixing, channel: Int) {
  require 0 <= channel < target.speakers.size

  spec speaker = target.speakers[channel]
  spec feed = feed_of(source, target, mixing, channel)

  claim every from, other in source.speakers {
    if feed.has(from) {
      other == speaker or any mix in mixes(source, target, mixing) {
        mix.speaker == other and mix.into.has(speaker)
      }
    }
  }

  claim feed == :silent or any from in 0..source.speakers.size { feed.has(from) }

  if feed is :direct(from) { prove feed.has(from) }
  if feed is :sum(terms, _) { prove terms.size > 0 and feed.has(terms[0].channel) }
}

// At safe level, the gains of a sum total no more than its divisor.
pub proof fn safe_gains_fit(source: Layout, target: Layout, channel: Int) {
  claim if feed_of(source, target, :safe_level, channel) is :sum(terms, divisor) {
    terms.size <= 1 + max_speakers and total_gain(terms) <= divisor.units
  }
}
