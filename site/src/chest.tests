import ./samples { pair }

test "cloths that were woven in the same instant have one order, however they're read" {
  cloths = [pair("b", "a"), pair("a", "b"), pair("a", "a")].map(words => Cloth { pair: words })
  for weavings in [cloths, cloths.reversed()] {
    expect Chest.of(weavings).cloths.map(cloth => cloth.pair.title()) == ["A × A", "A × B", "B × A"]
  }
}

test "a new weaving gets the clock's time, unless that wouldn't put it on top" {
  noon = Moment.from_seconds(43_200)
  chest = Chest.of([Cloth { pair: pair("a", "a"), woven_at: noon }])
  expect chest.next_time(noon + 1h, noon) == noon + 1h
  expect chest.next_time(noon, Moment.epoch()) == noon + 1ms
  expect chest.next_time(noon - 1h, noon + 1m) == noon + 1m + 1ms
  expect Chest.of([]).next_time(noon, Moment.epoch()) == noon
}
