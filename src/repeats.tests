// The first row is line 2.
fn sift_rows(rows: [Str]) -> Sifted {
  contents = entries.read("event,name,team,time\n{rows.join("\n")}")
  expect contents.problems == []
  sift(contents.entries, contents.detail_columns, keep_fastest: true)
}

fn Sifted.kept_lines(self) -> List<Int> { @kept.map(entry => entry.line) }

// Each line that's left out, with the line that's kept in its place.
fn Sifted.replaced_lines(self) -> List<(Int, Int)> {
  @left_out.map(gone => (gone.entry.line, gone.kept_line))
}

// Expects `better` to be kept, whether it comes before `worse` or after it.
fn expect_kept(better: Str, worse: Str) {
  expect sift_rows([better, worse]).replaced_lines() == [(3, 2)]
  expect sift_rows([worse, better]).replaced_lines() == [(2, 3)]
}

test "the faster time is kept, and any time beats no time" {
  expect_kept("50 free,ann,a,59.99", "50 Free,Ann,A,{each("1:00.00", "NT", "")}")
  expect_kept("50 free,ann,a,999999:00.00", "50 Free,Ann,A,NT")
}

test "a mistyped faster time replaces a good one" {
  expect_kept("800 Free,Ann,Eels,9.48", "800 Free,Ann,Eels,9:50.00")
}

test "each line that's left out names the line that's kept in the end" {
  sifted = sift_rows([
    "50 Free,Ann,A,31.00",
    "50 Free,Bo,A,29.00",
    "50 Free,Ann,A,30.00",
    "50 Free,Bo,A,NT",
    "50 Free,Ann,A,28.00",
    "50 Free,Ann,A,29.00",
  ])
  expect sifted.kept_lines() == [3, 6]
  expect sifted.replaced_lines() == [(2, 6), (4, 6), (5, 3), (7, 6)]
}

test "a tie goes to the spelling that sorts first, by name, then team, then event" {
  (time, same_time) = each(("28.5", "28.50"), ("NT", ""))
  expect_kept("50 free,O'Neil,eels,{time}", "50 Free,O’Neil,Eels,{same_time}")
  expect_kept("50 free,Ann,Eels,{time}", "50 Free,Ann,eels,{same_time}")
  expect_kept("50 Free,Ann,Eels,{time}", "50 free,Ann,Eels,{same_time}")
}

test "of lines that are alike, the first is kept" {
  row = "50 Free,Ann,A,{each("28.50", "NT")}"
  expect sift_rows([row, row, row]).replaced_lines() == [(3, 2), (4, 2)]
}

test "another event, name or team isn't a repeat" {
  other = each("50 Back,Ann,A,NT", "50 Free,Anna,A,NT", "50 Free,Ann,B,NT", "50 Free,Ann,,NT")
  sifted = sift_rows(["50 Free,Ann,A,28.50", other])
  expect sifted.kept_lines() == [2, 3]
  expect sifted.left_out == []
}

expect sift([], [], keep_fastest: true) == Sifted { kept: [], left_out: [], problems: [] }

expect first_difference(["a", "b", "c"], ["a", "x", "y"]) == 1
expect first_difference(["a", "b"], ["a", "b"]) is none
