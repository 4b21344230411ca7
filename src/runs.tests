fn runs_of_x(text: Str) -> List<(Int, Int)> {
  runs_where(text.size, i => text[i] == 'x').map(run => (run.start, run.end))
}

expect runs_of_x(each("", "...")) == []
expect runs_of_x("xxx") == [(0, 3)]
expect runs_of_x(".x.") == [(1, 2)]
expect runs_of_x("xx.x..xxx") == [(0, 2), (3, 4), (6, 9)]
