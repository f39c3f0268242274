// The rules on what stays stored, and on how pages hold it. `State.rules` names and enforces them.
part of state

fn Change.keeps_projects(self) -> Bool {
  @after.projects.all_changes(@before.projects, (project, _, _) => @after.projects.has(project))
}

fn Change.keeps_restarts(self) -> Bool {
  @after.runs.all_changes(@before.runs, ((project, _), old_row, new_row) => {
    reader = private_rows.read_as(project)
    earlier = (old_row else return true).read(reader) else return false
    later = new_row?.read(reader) else return false
    later.timeline.extends(earlier.timeline)
  })
}

fn Change.keeps_measurements(self) -> Bool {
  @after.pages.all_changes(@before.pages, (key, old_row, _) => {
    (project, _, _, _, _) = key
    reader = private_rows.read_as(project)
    earlier = (old_row else return true).read(reader) else return false
    @after.still_holds(reader, key, earlier)
  })
}

// Returns whether all that a page had is still in it, or in the pages that were split from it.
fn State.still_holds(self, reader: Reader, key: PageKey, earlier: Page) -> Bool {
  wanted = earlier.measurements
  last = wanted.last() else return true
  var found = 0
  for row in @pages.all().from(key).through(key_at(key, last)) {
    later = row.value().read(reader) else return false
    for measurement in later.measurements {
      if found < wanted.size and measurement == wanted[found] { found += 1 }
    }
  }

  found == wanted.size
}

// Overlapping pages could hold a step twice, and no later change could take one of them out.
fn Change.keeps_pages_apart(self) -> Bool {
  @after.pages.all_changes(@before.pages, (key, old_row, new_row) => {
    (project, _, _, _, _) = key
    reader = private_rows.read_as(project)
    page = (new_row else return true).read(reader) else return false
    @after.is_in_place(key, page) and (old_row is not none or @after.has_room_at(reader, key))
  })
}

// Returns whether a page's measurements lie from its own key up to the next page's.
fn State.is_in_place(self, key: PageKey, page: Page) -> Bool {
  (_, _, _, attempt, step) = key
  first = page.measurements.first() else return true
  last = page.measurements[page.measurements.size - 1]
  overlapped = @pages.all().after(key).through(key_at(key, last))
  (attempt, step) <= (first.attempt, first.step) and overlapped.limit(1).keys().is_empty()
}

// Returns whether the series' page before this key, if it has one, ends before the key.
fn State.has_room_at(self, reader: Reader, key: PageKey) -> Bool {
  (project, quantity, run, attempt, step) = key
  earlier = @pages.all().under((project, quantity, run)).before(key).reversed().limit(1).values()
  previous = (earlier.first() else return true).read(reader) else return false
  previous.measurements.last() is not some(last) or (last.attempt, last.step) < (attempt, step)
}

// Returns the key that a page of the same series would have if it began with this measurement.
fn key_at(key: PageKey, first: Measurement) -> PageKey {
  (project, quantity, run, _, _) = key
  (project, quantity, run, first.attempt, first.step)
}

// A report finds a quantity's runs by their counts, so it would miss a series that had none.
fn Change.keeps_series_counted(self) -> Bool {
  @all_changed_series((project, quantity, run) => @after.series_sizes.has((project, quantity, run)))
}

// Returns whether each series' count has moved by as much as its pages have.
fn Change.keeps_counts_right(self) -> Bool {
  var uncounted = Map<(Text, Text, Text), Int>()
  _ = @after.pages.all_changes(@before.pages, (key, old_row, new_row) => {
    (project, quantity, run, _, _) = key
    uncounted.get_or_insert((project, quantity, run), 0) += size_of(new_row) - size_of(old_row)
    true
  })

  _ = @after.series_sizes.all_changes(@before.series_sizes, (series, old_size, new_size) => {
    uncounted.get_or_insert(series, 0) -= (new_size else 0) - (old_size else 0)
    true
  })

  uncounted.all((_, difference) => difference == 0)
}

fn size_of(row: Private<Page>?) -> Int {
  stored = row else return 0
  stored.read(private_rows.read_as(stored.owner))?.measurements.size else 0
}
