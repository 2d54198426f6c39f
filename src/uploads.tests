test "an author's quota counts files that are still arriving, and nobody else's" {
  var uploads = Uploads()
  for n in 0..64 { uploads.begin("{n}", "ann", 256 << 20, Moment.epoch()) }
  expect uploads.begin("more", "ann", 1, Moment.epoch()) fails :quota
  uploads.begin("other", "bob", 1, Moment.epoch())
}

test "an author can't have endless small files" {
  var uploads = Uploads()
  for n in 0..20_000 { uploads.begin("{n}", "ann", 1, Moment.epoch()) }
  expect uploads.begin("more", "ann", 1, Moment.epoch()) fails :quota
}
