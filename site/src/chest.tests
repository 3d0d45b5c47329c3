import ./samples { pair }

test "cloths that were woven in the same instant have one order, however they're read" {
  cloths = [pair("b", "a"), pair("a", "b"), pair("a", "a")].map(words => Cloth { pair: words })
  for weavings in [cloths, cloths.reversed()] {
    expect Chest.of(weavings).cloths.map(cloth => cloth.pair.title()) == ["A × A", "A × B", "B × A"]
  }
}
