import ./fixtures
import ./screens { drawn, row_of }

fn map_of(shift: Shift, columns: Int = 80) -> Frame {
  drawn((columns, height), (edit frame) => draw(edit frame, shift))
}

test "the map shows the length of a queue under its stop" {
  (size, shown) = each((0, ""), (1, "•"), (8, "••••••••"), (9, "•••••• 9"), (23, "•••••• 23"))
  expect row_of(map_of(fixtures.with_queue(size)), 2).trim_end() == shown
}

fn loop_drawn(noses: [route.Spot], columns: Int) -> List<Char> {
  row_of(map_of(fixtures.with_noses(noses), columns), 1).char_list()
}

test "a bus at the back of Kencom's bay isn't drawn in front of the one that it's behind" {
  row = loop_drawn([15 * meter, 0, Stop.adams.bay_start(), Stop.valley_road.bay_start()], 80)
  expect row[0] == '▶' and row[1] == '○' and row[79] == 'S'
}

test "wherever a bunch is, the map has every bus near its place, and in its order round the loop" {
  set_time_limit(120s)
  (columns, gap) = (each(80, 133), each(8, 15, 20, 300) * meter)
  places = each([0, 1, 2, 3], [3, 2, 1, 0], [2, 0, 3, 1])
  for start in 0..route.loop_length by 7 * meter {
    noses = places.map(place => route.spot_at(start + place * gap))
    row = loop_drawn(noses, columns)
    marks = ['▶', 'S', 'M', 'B'].map(char => row.find(char) else panic("{char} isn't on the map"))
    for bus in 0..4 {
      expect (noses[bus] * columns / 128_000 - marks[bus]).floor_mod(columns) <= 3
    }

    // Going round the map from the last of the bunch meets the others in turn.
    order = [0, 1, 2, 3].sorted_by(bus => places[bus])
    expect order.map(bus => (marks[bus] - marks[order[0]]).floor_mod(columns)).is_sorted()
  }
}
