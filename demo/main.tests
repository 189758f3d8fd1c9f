test "watching writes saves most of the server's wear" {
  settings = Settings { ordinary_bytes: 1 << 18, fragile_bytes: 1 << 22 }
  comparison = fragile.compare(settings, (edit heap) => serve(edit heap, 30_000))
  expect comparison.by_writes.activity.brought_back.objects > 0
  expect comparison.by_writes.wear.total().line_writes * 2
    < comparison.by_age.wear.total().line_writes
  expect comparison.by_writes.worst_line * 10 < comparison.by_age.worst_line
}
