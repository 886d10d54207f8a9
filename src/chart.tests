import ./scenes { Scene }
import ./screens { drawn }
import ./shift { Shift }

fn chart_lines(
  history: [Spacing],
  size: (Int, Int) = (40, 10),
  paid_ticks: [Size] = [],
) -> List<Text> {
  drawn(size, (edit frame) => draw(edit frame, history, paid_ticks))
    .text()
    .lines()
    .map(line => "{line}")
}

fn has_dots(text: Str) -> Bool { text.char_list().any(char => 0x2800 < Int(char) <= 0x28ff) }

fn spaced(gap: Int, progress: Int) -> Spacing {
  Spacing { noses: Bus.all.map(bus => route.spot_at(progress + Int(bus) * gap)), progress }
}

test "buses that keep their spacing make four level lines, with the one in front on top" {
  lines = chart_lines(List.filled_by(61, second => spaced(loop_length / 4, second * 5000)))
  level = lines.filter(line => has_dots(line))
  expect level.size == 4 and level.all(line => line.char_list()[10..30].all(char => char != ' '))
  expect lines[9].contains("1 min")

  names = level.map(line => "{line.words().first() else ""}")
  expect (names + names).join(" ").contains("Baraka Moxie Simba You")
}

test "buses that bunch make lines that meet, and each keeps its name" {
  lines =
    chart_lines(List.filled_by(101, second => spaced(max(80 - second, 0) * 400, second * 5000)))
  expect lines.count(line => line.char_list().get(29) is some(char) and has_dots("{char}")) == 1
  for name in ["You", "Simba", "Moxie", "Baraka"] { expect lines.join("\n").count(name) == 2 }
}

test "any history can be drawn at any size" (gaps: List<u16>, columns: u8, rows: u8) {
  history = [spaced(0, 0)] + gaps.map(gap => spaced(Int(gap), 3 * Int(gap)))
  expect chart_lines(history, (Int(columns), Int(rows))).size <= rows
}

test "each bonus is marked at its time, and hides no label" {
  history = List.filled_by(301, second => spaced(loop_length / 4, second * 5000))
  lines = chart_lines(history, (80, 12), [1, 1200, 1400, 3000, 6000])
  expect lines[10] == "          ▲──────────▲─▲─────────┬─────▲─────┬───────────┬───────────▲"
  expect lines[11] == "                     1 min       2 min       3 min       4 min       5 min"
}

test "bonuses that come close together get a mark each, until the axis is full" {
  history = List.filled_by(301, second => spaced(loop_length / 4, second * 5000))
  expect chart_lines(history, (80, 12), [1, 60, 1330, 1400, 5900, 5950, 6000])[10]
    == "          ▲▲─────────┬─▲▲────────┬───────────┬───────────┬─────────▲▲▲"

  (bonuses, marks) = each((59, 59), (60, 60), (61, 60))
  expect chart_lines(history, (80, 12), List.filled_by(bonuses, at => 40 * (at + 1)))[10].count("▲")
    == marks
}

test "the chart's history has where each bus was at the start of each second" {
  var scene = Scene.of(Shift.new(1)), expected = List<List<Int>>()
  scene.go()
  for _ in 0..30 {
    expected.push(scene.shift.road.vehicles[..4].map(vehicle => Int(vehicle.nose)))
    scene.run(20)
  }

  expect scene.shift.history.map(spacing => spacing.noses.map(nose => Int(nose))) == expected
}
