import ./helpers { Letter, generated_tray, tray_of }

test "a detour goes below the line that bypasses it" {
  var tray = tray_of("sniff(File) -> Format\ndecode(File, Format) -> Image", ["File"])
  expect tray.follow(0) and tray.follow(1)
  chart = chart_of(tray)
  expect chart.spots.map(spot => (spot.x, spot.y)) == [(24, 24), (148, 88), (272, 24)]
  expect (chart.width, chart.height) == (380, 160)
  expect chart.lines.map(line => (line.from, line.to)) == [(0, 1), (0, 2), (1, 2)]
  expect chart.lines[2].path.starts_with("M232 112 H232 C248 112 248 48 264 48 H270")
}

expect chart_of(tray_of("", [])).spots.is_empty()
expect shortened("AbstractSingletonProxyFactoryBean") == "AbstractSingletonProx…"
expect shortened("ОбработчикИзображенийВход") == "ОбработчикИзображений…"

test "lines run rightward, and no box covers a line or another box" (
  lines: List<helpers.Line>,
  picks: List<u8>,
) {
  var tray = generated_tray(lines, Letter.all[..4])
  count = tray.library.functions.size
  if count == 0 { return }
  for pick in picks { _ = tray.follow(Int(pick) % count) }

  chart = chart_of(tray)
  for spot in chart.spots {
    expect boxes_between(chart, spot.y, spot.x, spot.x + spot.width) == 1
  }

  for line in chart.lines {
    (from, to) = (chart.spots[line.from], chart.spots[line.to])
    expect from.x + from.width + column_gap <= to.x
    expect boxes_between(chart, from.y, from.x + from.width, to.x) == 0
  }
}

fn boxes_between(chart: Chart, y: Int, left: Int, right: Int) -> Int {
  chart.spots.count(spot => spot.y == y and spot.x < right and left < spot.x + spot.width)
}
