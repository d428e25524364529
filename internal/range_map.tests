const size = 12

type Color = red | green | blue
type Edge = Int where 0 <= it <= size

fn between(a: Edge, b: Edge) -> Range { Range(min(a, b), max(a, b)) }

// The runs of a plain list, found a block at a time.
fn plain_runs(colors: [Color], range: Range) -> List<Run<Color>> {
  var runs = List<Run<Color>>(), start = range.start
  for block in range.start..range.end {
    if block + 1 == range.end or colors[block + 1] != colors[block] {
      runs.push(Run { range: Range(start, block + 1), value: colors[block] })
      start = block + 1
    }
  }

  runs
}

test "a range map agrees with a list of every block" (
  strokes: List<(Edge, Edge, Color)>,
  a: Edge,
  b: Edge,
) {
  var map = RangeMap<Color>.new(size, :red), colors = List.filled(size, Color.red)
  for (from, to, color) in strokes {
    map.set(between(from, to), color)
    colors[min(from, to)..max(from, to)].fill(color)

    expect map.runs() == plain_runs(colors, Range(0, size))
    expect map.run_count() == map.runs().size
    expect map.runs_in(between(a, b)) == plain_runs(colors, between(a, b))
    for range in [Range(0, a), between(a, b)] {
      expect map.find_last(color, range)
        == plain_runs(colors, range).last_where(run => run.value == color)?.range
    }
  }

  for block in 0..size {
    expect map.run_from(block) == plain_runs(colors, Range(block, size))[0]
  }
}

test "thousands of runs merge into one when their gaps are filled" {
  var map = RangeMap<Color>.new(1 << 40, :red)
  for block in 0..4000 by 2 { map.set(Range.single(block), :blue) }
  expect map.run_count() == 4000

  for block in 1..4000 by 2 { map.set(Range.single(block), :blue) }
  expect map.runs().map(run => run.range) == [Range(0, 4000), Range(4000, 1 << 40)]
}
