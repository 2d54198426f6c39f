import ./testing/samples

test "an author has a quota of editions, and of their bytes" {
  (manuscript_size, allowed) = each((1, 1_000), (4 << 20, 64))
  edition = Edition { author: "ann", manuscript_size, story: Frozen.of(samples.manor_story()) }
  var editions = Editions()
  for number in 1..=allowed { expect editions.publish("manor", edition) == number }
  expect editions.publish("other", edition) fails :quota
  expect editions.publish("other", Edition { ..edition, author: "bob" }) == 1
}

test "the store's rule refuses an edition by another author" {
  edition = Edition { author: "ann", manuscript_size: 1, story: Frozen.of(samples.manor_story()) }
  var editions = Editions()
  _ = editions.publish("manor", edition)
  before = copy editions
  author = each("ann", "bob")
  editions.rows.insert(("manor", 2), Edition { ..edition, author })
  expect editions.keep_authors_of(before) == (author == "ann")
}
