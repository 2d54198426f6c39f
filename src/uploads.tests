test "an author's quota counts files that are still arriving, and nobody else's" {
  var uploads = Uploads()
  for n in 0..64 { uploads.begin("{n}", "ann", 256 << 20, Moment.epoch()) }
  expect uploads.begin("more", "ann", 1, Moment.epoch()) fails :quota
  uploads.begin("other", "bob", 1, Moment.epoch())
}

test "an author can't have endless small files" {
  var uploads = Uploads()
  for n in 0..20_000 { uploads.begin("{n}", "ann", 1, Moment.epoch()) }
  expect uploads.begin("more", "ann", 1, Moment.epoch()) fails :quota
}

test "an upload can either be finished or be swept, but not both" {
  var uploads = Uploads()
  uploads.begin("id", "ann", 1, Moment.epoch())
  (elapsed, is_in_time) = each((-1h, true), (1h, true), (1h + 1ms, false))
  now = Moment.epoch() + elapsed
  expect uploads.discarded(now).is_empty() == is_in_time

  uploads.finish("id", "a", Checksums { whole: [0; 32], pieces: [] }, now) catch _ {}
  expect uploads.is_named("id") == is_in_time
}
