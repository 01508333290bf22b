// These were worked out with another implementation of SHA-256.
test "a draw follows the published formula" {
  expect draw("cebu", "INV-1") == 74.15
  expect draw("cebu", "INV-2") == 93.34
  expect draw("mactan", "INV-1") == 66.5
  expect draw("cebu", "Niño 7") == 57.29
}

test "a draw takes the seed and the id exactly as they are" (seed: Seed, item: Text) {
  id = each(item, " {item} ", "{item}:{item}".repeat(40))
  var ticket = 0
  for byte in sha256.sha256(concat([seed, ":", id]))[..8] {
    ticket = (ticket * 256 + byte) % 10_000
  }

  expect draw(seed, id).units == ticket
}

test "consecutive ids are drawn evenly" {
  var tenths = [0; 10]
  for number in 0..10_000 { tenths[draw("cebu", "INV-{number}").units / 1000] += 1 }

  // Each count has a standard deviation of 30.
  for count in tenths { expect 900 <= count <= 1100 }
}
