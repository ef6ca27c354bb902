// Lays a tray out as a map that's read from left to right, with a box for each thing.
//
// A thing keeps its lane to itself until the last call that uses it. Its lines run along that lane,
// and only turn between two columns, so no line ever passes behind a box.
import ./tray { Tray }

pub const box_height = 48
const lane_height = 64
const column_gap = 40
const margin = 24
const letter_width = 9
const max_letters = 22

// `maker` is the function's name, and is none for a thing that was given.
pub data Spot { x: Int, y: Int, width: Int, label: Text, maker: Text? }

// `from` and `to` are positions in the tray, and `path` is for SVG.
pub data Line { from: Int, to: Int, path: Text }

pub data Chart { width: Int, height: Int, spots: List<Spot>, lines: List<Line> }

pub fn chart_of(tray: Tray) -> Chart {
  inputs: List<List<Int>> = tray.things.map(thing => thing.call?.arguments else [])
  columns = assign_columns(inputs)
  spots = place(tray, columns, assign_lanes(inputs, columns))

  var lines = List<Line>()
  for to, sources in inputs {
    for from in Set.of(sources) {
      lines.push(Line { from, to, path: path(spots[from], spots[to]) })
    }
  }

  width = (spots.map(spot => spot.x + spot.width).max() else 0) + margin
  height = (spots.map(spot => spot.y + box_height).max() else 0) + margin
  Chart { width, height, spots, lines }
}

// Each thing goes after its inputs, and then moves up to its first use, to keep the lines short.
fn assign_columns(inputs: [List<Int>]) -> List<Int> {
  var columns = List<Int>()
  for sources in inputs {
    columns.push(sources.map(from => columns[from] + 1).max() else 0)
  }

  for at in reverse 0..inputs.size {
    if columns_using(inputs, columns, at).min() is some(first) { columns[at] = first - 1 }
  }

  columns
}

fn columns_using(inputs: [List<Int>], columns: [Int], used: Int) -> List<Int> {
  var found = List<Int>()
  for at, sources in inputs {
    if sources.has(used) { found.push(columns[at]) }
  }

  found
}

// A thing carries on in the lane of one of its inputs if it can, and else takes the top free lane.
fn assign_lanes(inputs: [List<Int>], columns: [Int]) -> List<Int> {
  var lanes: List<Int> = List.filled(inputs.size, 0)
  var free_from: List<Int> = List.filled(inputs.size, 0)
  order =
    List.filled_by(inputs.size, at => at).sorted_by(at => (columns[at], inputs[at].is_empty()))
  for at in order {
    column = columns[at]
    inherited = inputs[at].map(from => lanes[from]).filter(lane => free_from[lane] <= column).min()
    lane = inherited
      else free_from.find_where(start => start <= column)
      else panic("there's a lane for each thing")
    lanes[at] = lane
    free_from[lane] = columns_using(inputs, columns, at).max() else (column + 1)
  }

  lanes
}

// A column is as wide as the longest name in it.
fn place(tray: Tray, columns: [Int], lanes: [Int]) -> List<Spot> {
  labels = tray.things.map(thing => shortened(thing.type_name))
  makers = tray.things.map(
    thing => thing.call.map(call => shortened(tray.library.functions[call.function].called()))
  )

  var widths: List<Int> = List.filled(columns.size, 84)
  for at, column in columns {
    // The function's name is in smaller letters than the type's.
    letters = max(labels[at].char_count(), (makers[at] else "").char_count() * 6 / 7)
    widths[column] = max(widths[column], (letters + 2) * letter_width)
  }

  List.filled_by(columns.size, at => Spot {
    x: margin + widths[..columns[at]].sum() + columns[at] * column_gap,
    y: margin + lanes[at] * lane_height,
    width: widths[columns[at]],
    label: labels[at],
    maker: makers[at],
  })
}

fn shortened(name: Str) -> Text {
  if name.char_count() <= max_letters { name } else { "{name.first_chars(max_letters - 1)}…" }
}

// Runs along the lane, turns in the last gap, and ends in an arrowhead.
fn path(from: Spot, to: Spot) -> Text {
  (start_y, end_y) = (from.y + box_height / 2, to.y + box_height / 2)
  turn = to.x - column_gap
  middle = turn + (column_gap - 8) / 2
  curve = "C{middle} {start_y} {middle} {end_y} {to.x - 8} {end_y}"
  "M{from.x + from.width} {start_y} H{turn} {curve} H{to.x - 2} m-4 -4 l4 4 l-4 4"
}
