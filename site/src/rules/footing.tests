import ./sketches { sketch, spot }

fn leaning(stance: Stance, on: Place) -> Footing {
  :supported(Support { stance, first: on, second: on })
}

test "a grain rests on the two beneath it" {
  cells = sketch([" o", "o o"])
  expect footing_of(cells, spot(1, 1))
    == :supported(Support { stance: :cradled, first: spot(0, 0), second: spot(2, 0) })
}

test "one grain beneath is enough for a packed grain, but not for a loose one" {
  expect footing_of(sketch([" o", "o ."]), spot(1, 1)) == leaning(:perched, spot(0, 0))
  expect footing_of(sketch([" s", "o ."]), spot(1, 1)) == :unsupported
}

test "each half of a roof leans toward its own end" {
  cells = sketch([" o o o o o o", "o . . . . . o"])
  expect footing_of(cells, spot(5, 1)) == leaning(:wedged, spot(3, 1))
  expect footing_of(cells, spot(7, 1)) == leaning(:wedged, spot(9, 1))
}

test "a roof can hang from a wall, but not from air or from loose sand" {
  expect footing_of(sketch([" o o", ". . ."]), spot(3, 1)) == leaning(:wedged, spot(1, 1))
  expect footing_of(sketch([" . o o", ". . . ."]), spot(3, 1)) == :unsupported
  expect footing_of(sketch([" s o", "o . ."]), spot(3, 1)) == :unsupported
}

test "a loose grain rolls off a steep slope, and stays on a gentle one" {
  expect way_down(sketch([" s", "o o"]), spot(1, 1), :left) == spot(4, 0)
  expect way_down(sketch([" s", "o o o"]), spot(1, 1), :left) is none
}
