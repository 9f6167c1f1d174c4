// The order in which a watch saw files arrive. It's finer than their change times, which tie within
// a tick of the kernel's clock, and which go back when the clock does.
pub type Arrivals { places: Map<Text, Int> = Map(), last_place: Int = 0, has_gap: Bool = false }

pub fn Arrivals.new() -> Arrivals { Arrivals {} }

// A file that's written again goes to the back. The files that came inside one folder share its
// place, since the watch can't tell their order.
pub fn Arrivals.add(edit self, path: Str, came_in_folder: Bool) {
  if @has_gap {
    _ = @places.swap_remove(path)
    return
  }

  if not came_in_folder { @last_place += 1 }
  @places[path] = @last_place
}

// The watch has missed some files. Those that it sees from now on mustn't get ahead of them.
pub fn Arrivals.add_gap(edit self) { @has_gap = true }

// The files that weren't seen share the last place.
pub fn Arrivals.place_of(self, path: Str) -> Int { @places.get(path) else @last_place + 1 }

test "files that were missed keep ahead of those that were seen after them" {
  var seen = Arrivals.new()
  for path in ["z", "a", "z"] { seen.add(path, false) }
  seen.add_gap()
  seen.add("after", false)
  expect seen.place_of("a") < seen.place_of("z") < seen.place_of("missed")
  expect seen.place_of("missed") == seen.place_of("after")
}
