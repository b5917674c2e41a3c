type PageNumber = Int where 0 <= it < 40
data Run { first: PageNumber, extra: PageNumber }

fn Run.pages(self) -> Pages { Pages { first: @first, end: @first + @extra + 1 } }

test "a search finds each mapping that has one of its pages, and none that's far off or gone" (
  runs: List<(Run, Bool)>,
  wanted: Run,
) {
  var mappings = FileMappings.new()
  for id, (run, _) in runs { mappings.add(MappingId(u32(id)), run.pages()) }
  for id, (run, is_gone) in runs {
    if is_gone { mappings.remove(MappingId(u32(id)), run.pages()) }
  }

  Pages { first, end } = wanted.pages()
  found = mappings.near(wanted.pages())
  for id, (run, is_gone) in runs {
    (pages, times_found) = (run.pages(), found.count(other => u32(other) == id))
    if is_gone or pages.first >= end or pages.end + pages.count() <= first {
      expect times_found == 0
    } else if pages.end > first {
      expect times_found == 1
    }
  }
}

test "a mapping of any length is found by its first page and by its last" {
  var mappings = FileMappings.new()
  pages = Pages { first: 5, end: 5 + (2 << each(0..44)) + each(-1, 0, 1) }
  mappings.add(MappingId(0), pages)
  page = each(pages.first, pages.end - 1)
  expect mappings.near(Pages { first: page, end: page + 1 }) == [MappingId(0)]
}
