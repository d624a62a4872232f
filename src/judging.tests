import ./measuring { Readings }
import ./samples { cottage, cottage_extract, cottage_with, extract_index, holding }
import ./settings { Settings }

test level {
  37.9, 40, 5 => :low
  38.0, 40, 5 => :ok
  42.0, 40, 5 => :ok
  42.1, 40, 5 => :high
  0.0, 1, 99  => :low
}

fn balanced_with(supply: Readings, extract: Readings) -> Bool {
  unused = Settings { speed: 50, steps: [] }
  round =
    [supply, extract].map(readings => Measurement { commanded: unused, reached: unused, readings })
  is_balanced(cottage(), round)
}

test balanced_with {
  :steady([55, 20, 40, 25]), :steady([65, 50, 26.2]) => true
  :steady([55, 20, 40, 25]), :steady([65, 50, 26.3]) => false
  :steady([52, 20, 40, 25]), :steady([65, 50, 25])   => false
  :steady([55, 20, 40, 25]), :unsteady([])           => false
}

// The points of a room whose target is 100.
fn points_at(flow: Flow, tolerance: Tolerance) -> Int {
  shortage_points(flow, cottage_with(`"target": 65`, `"target": 100`).room("Kitchen"), tolerance)
}

test points_at {
  98.9, 1  => 0
  95.0, 1  => 0
  94.9, 1  => 1
  89.9, 1  => 2
  95.0, 5  => 0
  94.9, 5  => 1
  94.0, 5  => 1
  90.0, 5  => 1
  80.0, 5  => 2
  79.9, 5  => 3
  0.0, 5   => 10
  300.0, 5 => 0
  80.0, 20 => 0
  79.9, 20 => 3
}

test "fewer points is better, then fewer rooms out of tolerance, and then less error" {
  extract = cottage_extract()
  expect score(extract, [65, 50, 25]) == (0, 0, 0)
  expect score(extract, [130, 100, 50]) < score(extract, [65, 47, 25])
  expect score(extract, [65, 46, 23]) < score(extract, [65, 39.9, 25])
  expect score(extract, [65, 40, 25]) < score(extract, [65, 47, 23.5])
  expect score(extract, [65, 50, 40]) < score(extract, [65, 53, 27])
  expect score(extract, [65, 51, 25]) < score(extract, [65, 50, 24])
}

// The score when the utility room is held, and the others are on target. Its target is 25.
fn held_score(min_step: Int, held_step: Int, flow: Flow) -> (Int, Int, Int) {
  home = cottage_with(`25, "min_step": 4`, "25, \"min_step\": {min_step}")
  score(holding(home, ["Utility={held_step}"]).systems[extract_index], [65, 50, flow])
}

test held_score {
  4, 4, 5.0   => (0, 1, 0)
  4, 4, 24.0  => (0, 0, 40_000)
  4, 4, 30.0  => (0, 1, 200_000)
  4, 5, 5.0   => (8, 1, 800_000)
  50, 50, 5.0 => (8, 1, 800_000)
}
