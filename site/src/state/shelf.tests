import page { StorageArea }

// A browser's storage, which has room for this many bytes of keys and values.
type SmallStorage { room: Int, values: Map<Text, Text> = Map() }

SmallStorage is Storage {
  fn get(self, _area: StorageArea, key: Str) -> Text? { @values.get(key) }

  fn keys(self, _area: StorageArea) -> List<Text> { @values.keys().sorted() }

  fn set(edit self, _area: StorageArea, key: Str, value: Str?) -> Bool {
    var after = copy @values
    if value is some(text) { after[key] = text } else { _ = after.swap_remove(key) }
    if after.map((name, text) => name.size + text.size).sum() > @room { return false }
    @values = after
    true
  }

  forward set_if_unchanged, get_file, set_file, files
}

fn kept() -> List<Encore> { read().keys() }

test "it keeps the latest route of each of the ten latest encores"
    with Storage = SmallStorage { room: 9999 } {
  for encore in 1..=10 { expect put(encore, "first") }
  expect put(1, "second") and put(11, "first")
  expect kept() == [3, 4, 5, 6, 7, 8, 9, 10, 1, 11] and Storage.keys(:local).size == 10
  expect read().get(1) == "second"
}

test "a key that isn't a route's costs nothing" with Storage = SmallStorage { room: 9999 } {
  for junk in ["", "1", "x/1", "1/0", "1/1000", "-1/1", "9223372036854775807/1"] {
    expect Storage.set(:local, prefix + junk, "junk")
  }

  expect put(2, "route") and kept() == [2]
}

// Sizes are in thousands of bytes, beside which the keys are too small to matter.
type Thousands = Int where 1 <= it <= 40
type Step = finish(encore: u8, size: Thousands) | save_other(size: Thousands)

test "it agrees with a plain list, whose oldest give way" (steps: List<Step>)
    with Storage = SmallStorage { room: 30_999 } {
  var routes = List<(Encore, Int)>(), other = 0

  // It starts full, so that short lists of steps reach the limit of ten.
  for step in List.filled_by(10, i => Step.finish(u8(i), 1)) + steps {
    match step {
      :finish(number, size) => {
        encore = Int(number) % 13 + 1
        expect put(encore, "x".repeat(size * 1000)) == (other + size <= 30)
        if other + size <= 30 {
          routes = routes.filter(it => it.0 != encore) + [(encore, size)]
        }
      }
      :save_other(size) => {
        expect make_room(() => Storage.set(:local, "other", "x".repeat(size * 1000)))
          == (size <= 30)
        if size <= 30 { other = size }
      }
    }

    while routes.size > 10 or other + routes.sum(it => it.1) > 30 { _ = routes.remove(0) }

    expect read().map((encore, route) => (encore, route.size / 1000)) == routes
    expect (Storage.get(:local, "other")?.size else 0) == other * 1000
  }
}
