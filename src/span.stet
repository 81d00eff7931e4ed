// A run of neighbors in a list, such as a day's tides or a column's days. It's never empty, and
// `end` is the first position after it.
pub data Span { start: Size, end: Size } where start < end

pub fn Span.has(self, at: Int) -> Bool { @start <= at < @end }

// Says that the spans, read in order, cover `start..end` with no gap and no overlap.
pub spec fn tiles(spans: [Span], start: Int, end: Int) -> Bool {
  if spans.size == 0 { return start == end }
  spans[0].start == start
    and spans[spans.size - 1].end == end
    and every i in 1..spans.size { spans[i - 1].end == spans[i].start }
}

// Returns a span for each different key, which holds all the positions that have that key.
pub fn runs(keys: [Int]) -> List<Span> {
  proved require keys.is_sorted()
  claim tiles(result, 0, keys.size)
  claim every run in result { is_whole_run(run, keys) }

  var found = List<Span>(), start = 0
  while start < keys.size {
    invariant every run in found { is_whole_run(run, keys) }
    invariant start == 0 or start == keys.size or keys[start - 1] < keys[start]

    var end = start + 1
    while end < keys.size and keys[end] == keys[start] { end += 1 }
    found.push(Span { start, end })
    start = end
  }

  found
}

pub spec fn is_whole_run(run: Span, keys: [Int]) -> Bool {
  run.end <= keys.size
    and every at in 0..keys.size { (run.start <= at < run.end) == (keys[at] == keys[run.start]) }
}

// Returns the one that holds `at`, among spans that tile a list.
pub fn holding(spans: [Span], at: Size) -> Span {
  proved require spans.size > 0 and tiles(spans, 0, spans[spans.size - 1].end)
  claim spans.has(result) and result.has(at)

  spans[spans.partition_point(s => s.end <= at)]
}

// Any run of the spans that tile a list covers just what lies between its two ends.
pub proof fn run_has_no_gap(spans: [Span], size: Int, first: Int, last: Int, at: Int) {
  require tiles(spans, 0, size), 0 <= first <= last < spans.size
  claim (spans[first].start <= at < spans[last].end)
    == any i in first..last + 1 { spans[i].start <= at < spans[i].end }
  claim spans[first].end <= spans[last].end

  if first < last { run_has_no_gap(spans, size, first, last - 1, at) }
}

expect runs([]).is_empty()
expect runs([3, 3, 5]) == [Span { start: 0, end: 2 }, Span { start: 2, end: 3 }]
expect holding(runs([3, 3, 5, 5, 5, 9]), 2) == Span { start: 2, end: 5 }
