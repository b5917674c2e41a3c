type PageNumber = Int where 0 <= it < 40

// A run is made with up to `growth` fewer pages, and then grown.
data Run { first: PageNumber, extra: PageNumber, growth: PageNumber }

fn Run.pages(self) -> Pages { Pages { first: @first, end: @first + @extra + 1 } }

test "a search finds each mapping that has one of its pages once, and no other" (
  runs: List<(Run, Bool)>,
  first: PageNumber,
  count: PageNumber,
) {
  var mappings = FileMappings.new()
  for id, (run, _) in runs {
    made = Pages { first: run.first, end: run.pages().end - min(run.growth, run.extra) }
    mappings.add(MappingId(u32(id)), made)
    if run.growth > 0 { mappings.extend(MappingId(u32(id)), made, run.pages().end) }
  }

  for id, (run, is_gone) in runs {
    if is_gone { mappings.remove(MappingId(u32(id)), run.pages()) }
  }

  found = mappings.overlapping(Pages { first, end: first + count })
  for id, (run, is_gone) in runs {
    has_one = max(first, run.pages().first) < min(first + count, run.pages().end)
    expect found.count(other => u32(other) == id) == Int(has_one and not is_gone)
  }
}

test "a mapping of any length is found by its first page and its last, and not by those beside it" {
  var mappings = FileMappings.new()
  pages = Pages { first: 5, end: 5 + (2 << each(0..44)) + each(-1, 0, 1) }
  mappings.add(MappingId(0), pages)
  page = each(pages.first, pages.end - 1)
  expect mappings.overlapping(Pages { first: page, end: page + 1 }) == [MappingId(0)]
  beside = each(pages.first - 1, pages.end)
  expect mappings.overlapping(Pages { first: beside, end: beside + 1 }).is_empty()
}

test "a search for no pages finds nothing" {
  var mappings = FileMappings.new()
  mappings.add(MappingId(0), Pages { first: 0, end: 2 })
  expect mappings.overlapping(Pages { first: 1, end: 1 }).is_empty()
}
