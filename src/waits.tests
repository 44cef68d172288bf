const stock = Call { helper: 0, timeout: 0, retries: 1 }
const payment = Call { helper: 1, timeout: 2, retries: 3, pauses: Pauses { first: 50 } }

test "a call waits for every attempt, and pauses only between them" {
  expect Step.call(payment).worst_wait([0, 0, 400, 0]) == 400
  expect Step.call(payment).worst_wait([0, 0, 400, 2]) == 1300
}

test "steps in sequence add up, and parallel ones wait for the slowest" {
  values: List<Amount> = [300, 1, 400, 1]
  both: List<Step> = [:call(stock), :call(payment)]
  expect Step.sequence(both).worst_wait(values) == 1450
  expect Step.parallel(both).worst_wait(values) == 850
  expect Step.sequence([:own_work(25), :parallel(both)]).worst_wait(values) == 875
  expect Step.parallel([]).worst_wait(values) == 0
}

test "pauses grow up to the longest, and round up" {
  expect Pauses { first: 100, growth: 200 }.total(3) == 100 + 200 + 400
  expect Pauses { first: 100, growth: 200, longest: 250 }.total(4) == 100 + 200 + 250 + 250
  expect Pauses { first: 100, longest: 30 }.total(2) == 60
  expect Pauses { first: 5, growth: 150 }.total(3) == 5 + 8 + 12
}

test "huge retry counts neither overflow nor take long" {
  expect Pauses { first: 10 }.total(2_147_483_647) == 21_474_836_470
  expect Pauses { first: 1, growth: 101 }.total(too_long) == too_long
  expect Step.call(payment).worst_wait([0, 0, too_long, too_long]) == too_long
}
