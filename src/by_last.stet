// Ranges of bags come in any order, so they're kept in sorted maps, under their last bag's number.
import sorted { Entry, SortedMap }
import ./bag_range { BagNumber }

pub type ByLast<V> = SortedMap<BagNumber, V>

// In the order of their bags.
pub spec fn values_of<V: Any>(map: ByLast<V>) -> [V] { map.entries().map(entry => entry.value) }

// How many of the ranges end below this bag.
pub spec fn count_below<V: Any>(map: ByLast<V>, bag: BagNumber) -> Int {
  opaque

  claim 0 <= result <= map.entries().size
  claim if map.is_valid() {
    every at, entry in map.entries() { (entry.key < bag) == (at < result) }
  } by {
    map.is_ascending_when_valid()
    sorted.ranges_split_at_key(map.entries(), sorted.WrappedKey { key: bag })
  }

  sorted.count_below(map.entries(), bag)
}

// What's kept for the range that has this bag, or else for the next one above it.
pub fn first_from<V>(map: ByLast<V>, bag: BagNumber) -> read V? {
  proved require map.is_valid()

  claim identical(result, values_of(map).get(count_below(map, bag)))

  (try map.iter().at_least(bag).first()).value
}

pub fn insert<V>(edit map: ByLast<V>, last: BagNumber, take value: V) {
  proved require map.is_valid() and every entry in map.entries() { entry.key != last }

  spec at = count_below(old map, last)
  claim map.is_valid()
  claim identical(
    map.entries(),
    (old map).entries()[..at] + [Entry { key: last, value: old value }] + (old map).entries()[at..],
  )
  claim identical(values_of(map), values_of(old map)[..at] + [old value] + values_of(old map)[at..])

  _ = map.put(last, value)
}
