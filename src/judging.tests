import ./measuring { Readings }
import ./samples { cottage }
import ./settings { Settings }

test level {
  37.9, 40, 5 => :low
  38.0, 40, 5 => :ok
  42.0, 40, 5 => :ok
  42.1, 40, 5 => :high
  0.0, 1, 99  => :low
}

fn balanced_with(supply: Readings, extract: Readings) -> Bool {
  unused = Settings { speed: 50, steps: [] }
  round =
    [supply, extract].map(readings => Measurement { commanded: unused, reached: unused, readings })
  is_balanced(cottage(), round)
}

test balanced_with {
  :steady([55, 20, 40, 25]), :steady([65, 50, 26.2]) => true
  :steady([55, 20, 40, 25]), :steady([65, 50, 26.3]) => false
  :steady([52, 20, 40, 25]), :steady([65, 50, 25])   => false
  :steady([55, 20, 40, 25]), :unsteady([])           => false
}

test "fewer rooms out of tolerance is better, and then less error" {
  extract = cottage().systems[1]
  expect score(extract, [65, 50, 25]) == (0, 0)
  expect score(extract, [65, 51, 25]) < score(extract, [65, 50, 24])
  expect score(extract, [65, 50, 40]) < score(extract, [65, 53, 27])
}
