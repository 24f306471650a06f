test "reactions with the same or the opposite effect share an exchange" {
  var exchanges = Exchanges(4)
  exchanges.add([2], [0, 1])
  exchanges.add([0, 0], [3])
  exchanges.add([0, 1], [2])
  exchanges.add([2], [0, 1])

  flows = exchanges.net_flows(at => [1.0, 2.0, 4.0, 8.0][at])
  expect flows == [-5.0, 2.0]

  exchange = exchanges.sides.key_at(0)
  expect exchange.lost(flows[0]) == [2] and exchange.gained(flows[0]) == [0, 1]
}
