type Small = Int where 0 <= it < 6

// Follows every chain of at most `steps` links.
fn is_linked(feeders: [List<Int>], source: Int, part: Int, steps: Int) -> Bool {
  source == part
    or (steps > 0 and feeders[part].any(feeder => is_linked(feeders, source, feeder, steps - 1)))
}

test "a part feeds just those that a chain of links leads to" (links: List<(Small, Small)>) {
  var feeders = List.filled(6, List<Int>())
  for (source, part) in links { _ = feeders[part].push_unique(source) }
  network = Network(feeders)
  for source in 0..6 {
    for part in 0..6 {
      expect network.feeds(source, part) == is_linked(feeders, source, part, 5)
    }
  }

  has_loop = links.any(((source, part)) => is_linked(feeders, part, source, 5))
  expect (network.find_loop() is not none) == has_loop
}
