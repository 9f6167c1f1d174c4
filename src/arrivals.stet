// The order in which a watch saw files arrive. It's finer than their change times, which tie within
// a tick of the kernel's clock, and which go back when the clock does.
pub type Arrivals {
  places: Map<Text, Place> = Map(),
  last: Place = Place { group: 0, number: 0 },
  // Files are being put in one group, since the watch can't tell their order.
  pub readonly is_behind: Bool = false,
  // The place of every file since the watch missed some.
  gap: Place? = none,
  // When the last round began, if it couldn't reach some files.
  stuck_at: Moment? = none,
}

// Files go by their group, then by their change time, and then by their number.
pub data Place { group: Int, number: Int }

// A file is `listed` if it was in a new folder by the time that the watch looked there.
pub type Sighting = seen | listed | moved_folder

pub fn Arrivals.new(stuck_at: Moment? = none) -> Arrivals { Arrivals { stuck_at } }

// A file that's written again goes to the back. One that's listed may have come at any time since
// its folder did, so it shares a group with all that the watch hears of until it catches up.
pub fn Arrivals.add(edit self, path: Str, sighting: Sighting) {
  if @gap is not none {
    _ = @places.swap_remove(path)
    return
  }

  if sighting is :listed {
    @is_behind = true
  } else {
    @last.number += 1

    // The files in a folder that's moved in have change times from before they arrived.
    if sighting is :moved_folder or not @is_behind { @last.group += 1 }
  }

  @places[path] = @last
}

// The watch has no more changes waiting.
pub fn Arrivals.catch_up(edit self) { @is_behind = false }

// The watch has missed some files. Those that it sees from now on mustn't get ahead of them.
pub fn Arrivals.add_gap(edit self) { @gap = @unseen_place() }

// The files that weren't seen share the last place.
fn Arrivals.unseen_place(self) -> Place {
  group = if @is_behind { @last.group } else { @last.group + 1 }
  @gap else Place { group, number: @last.number + 1 }
}

// A file that the last round couldn't reach is ahead of all that have come since.
pub fn Arrivals.place_of(self, path: Str, changed: Moment) -> Place {
  is_left_over = @stuck_at is some(then) and changed <= then
  @places.get(path) else if is_left_over { Place { group: 0, number: 0 } } else { @unseen_place() }
}

test "files that were missed keep ahead of those that were seen after them" {
  now = Clock.now()
  var seen = Arrivals.new()
  for path in ["z", "a", "z"] { seen.add(path, :seen) }
  seen.add_gap()
  seen.add("after", :seen)
  expect seen.place_of("a", now).group
    < seen.place_of("z", now).group
    < seen.place_of("missed", now).group
  expect seen.place_of("missed", now) == seen.place_of("after", now)
}

test "change times decide from a new folder until the watch catches up, or another is moved in" {
  now = Clock.now()
  var seen = Arrivals.new()
  for path in ["before", "new"] { seen.add(path, :seen) }
  seen.add("new/file", :listed)
  seen.add("meanwhile", :seen)
  seen.add("moved", :moved_folder)
  seen.add("moved/file", :listed)
  expect seen.place_of("unread", now).group == seen.place_of("moved/file", now).group
  seen.catch_up()
  seen.add("after", :seen)
  paths = ["before", "new/file", "meanwhile", "moved/file", "after"]
  expect paths.map(path => seen.place_of(path, now).group) == [1, 2, 2, 3, 4]
}
