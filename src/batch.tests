type Count = Int where 0 <= it <= 3

test "events come out in the order that they went in" (pages: Count, more: Count) {
  count = max(pages * page_size + more - 1, 0)
  var batch = Batch(), sources = List<Size>()
  for source in 0..count {
    batch.push(Event { source, news: :drop(MonotonicTime.distant_past()) })
  }

  while not batch.is_empty() {
    for event in batch.take_page() { sources.push(event.source) }
    expect batch.size == count - sources.size
  }

  expect sources.size == count
  for at, source in sources { expect source == at }
}
