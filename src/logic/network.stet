// Which shared parts feed which. Parts are numbered from 0.

pub type Network {
  pub readonly feeders: List<List<Int>>,  // For each part, the parts that feed it directly.
  sources: List<List<Bool>>,              // For each part, whether each part feeds it at all.
}
  claim @sources.size == @feeders.size
  claim every part in 0..@feeders.size { covers_sources(@feeders, part, @sources[part]) }

fn are_in_range(feeders: [List<Int>]) -> Bool {
  feeders.all(direct => direct.all(feeder => 0 <= feeder < feeders.size))
}

// The marks include the part, and whatever feeds a marked part. So they miss nothing upstream.
spec fn covers_sources(feeders: [List<Int>], part: Int, marks: [Bool]) -> Bool {
  marks.size == feeders.size
    and 0 <= part < marks.size
    and marks[part]
    and every marked in 0..marks.size {
      if marks[marked] { are_marked(feeders[marked], marks) }
    }
}

spec fn are_marked(parts: [Int], marks: [Bool]) -> Bool {
  every part in parts { 0 <= part < marks.size and marks[part] }
}

pub fn Network.new(take feeders: List<List<Int>>) -> Network {
  require are_in_range(feeders)

  sources = List.filled_by(feeders.size, part => mark_sources(feeders, part))
  Network { feeders, sources }
}

fn mark_sources(feeders: [List<Int>], part: Int) -> List<Bool> {
  proved require 0 <= part < feeders.size and are_in_range(feeders)
  claim covers_sources(feeders, part, result)

  var marks = List.filled(feeders.size, false), waiting: List<Int> = [part]
  marks[part] = true
  while waiting.pop() is some(next) {
    // A part is marked as soon as it starts to wait, so none waits twice.
    invariant marks.size == feeders.size and marks[part] and are_marked(waiting, marks)

    // A marked part is either still waiting, or has had its feeders marked. So none is missed.
    invariant every marked in 0..marks.size {
      if marks[marked] { waiting.has(marked) or are_marked(feeders[marked], marks) }
    }

    for at, feeder in feeders[next] {
      invariant are_marked(feeders[next][..at], marks)
      invariant every marked in 0..marks.size {
        if marks[marked] and marked != next {
          waiting.has(marked) or are_marked(feeders[marked], marks)
        }
      }

      if not marks[feeder] {
        marks[feeder] = true
        waiting.push(feeder)
      }
    }
  }

  marks
}

pub fn Network.size(self) -> Size { @feeders.size }

// Whether what passes through `part` depends on `source`. A part counts as feeding itself.
pub fn Network.feeds(self, source: Int, part: Int) -> Bool { @sources[part][source] }

// How many parts this one depends on. That's more than for any part upstream of it.
pub fn Network.depth(self, part: Int) -> Int { @sources[part].count(is_source => is_source) }

// Returns a part that's fed from downstream of itself, if there is one.
pub fn Network.find_loop(self) -> Int? {
  for part, direct in @feeders {
    if direct.any(feeder => @feeds(part, feeder)) { return part }
  }

  none
}

// `feeds` misses no part that's upstream, however long the chain of pipes and circuits is.
pub proof fn feeds_follows_every_link(network: Network, part: Int, source: Int) {
  require 0 <= part < network.size() and 0 <= source < network.size()
  claim network.feeds(part, part)
  claim if network.feeds(source, part) {
    every feeder in network.feeders[source] { network.feeds(feeder, part) }
  }
}
