// Gives one volume's files to another.

import wholefs { Volume }

const size = 8 << 20

test "a file from a volume with a different id is refused" {
  var first = Volume.new(size, id: 1), second = Volume.new(size, id: 2)
  prices = first.create("prices")
  budget = second.create("budget")
  second.append(budget, "keep")

  var buffer = [u8(0); 4]
  expect second.write(prices, 0, each("lost", "")) fails :wrong_volume
  expect second.read(prices, 0, edit buffer) fails :wrong_volume
  expect second.read_all(prices) fails :wrong_volume
  expect second.size(prices) fails :wrong_volume
  expect second.append(prices, "lost") fails :wrong_volume
  expect second.resize(prices, 0) fails :wrong_volume
  expect second.mapping(prices) fails :wrong_volume
  expect second.pin(prices) fails :wrong_volume
  expect second.unpin(prices) fails :wrong_volume
  expect second.read_all(budget) == "keep".bytes and prices != budget
}

test "a copy of a volume takes the files that the original had" {
  var first = Volume.new(size, id: each(u32(0), 1, u32.max_value()))
  prices = first.create("prices")
  var second = copy first
  second.append(prices, "0.25")
  expect second.open("prices") == prices and second.size(prices) == 4 and first.size(prices) == 0
}
