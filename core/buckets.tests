type Item = Int where 0 <= it < 8

// These keys lie on both sides of a word of the bit set.
const keys = [0, 1, 63, 64, 130]
type KeyChoice = Int where 0 <= it < 5

data Filed { item: Int, key: Size }

test "it finds what a search of a plain list finds" (steps: List<(Item, KeyChoice)>) {
  var buckets = Buckets.new(130), newest_first = List<Filed>()
  for (item, choice) in steps {
    if newest_first.find_where(filed => filed.item == item) is some(at) {
      buckets.remove(item, newest_first.remove(at).key)
    } else {
      buckets.add(item, keys[choice])
      newest_first.insert(0, Filed { item, key: keys[choice] })
    }

    expect buckets.highest() == newest_first.min_by(filed => -filed.key)?.item
    for key in [0, 1, 2, 64, 65, 131] {
      high_enough = newest_first.filter(filed => filed.key >= key)
      expect buckets.lowest_from(key) == high_enough.min_by(filed => filed.key)?.item
    }
  }
}
