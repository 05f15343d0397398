test "only peers of about the same size share their variation" {
  peers = [(130.0, 1.0), (9000.0, 7.0), (200.0, 2.0), (500.0, 90.0), (9001.0, 8.0)]
  expect shared_variations(peers.map(((rows, variation)) => Peer { rows, variation }))
    == [2.0, 0.0, 2.0, 2.0, 0.0]
}
