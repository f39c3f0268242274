// Saves and loads a series, which is all that one run has posted of one quantity.
//
// Its pages divide it up without gaps. Each holds what lies from its own key up to the next page's,
// and the first one's key is attempt 0, step 0.
import server/private_rows { Private }
import ./access { Viewer }
import ./limits
import ./page { Page }
import ./state { PageKey, State }
import ./timeline { Measurement, Timeline }

pub data Series { project: Text, quantity: Text, run: Text }

fn Series.key(self) -> (Text, Text, Text) { (@project, @quantity, @run) }

fn Series.page_key(self, attempt: Int, step: Int) -> PageKey {
  (@project, @quantity, @run, attempt, step)
}

pub spec fn Series.covers(self, key: PageKey) -> Bool {
  key.0 == @project and key.1 == @quantity and key.2 == @run
}

spec fn page_holds(state: State, viewer: Viewer, key: PageKey, it: Measurement) -> Bool {
  viewer.sees(state.pages.row(key)) is some(page) and page.measurements.has(it)
}

// The measurement is stored in one of this series' pages.
pub spec fn Series.holds(self, state: State, viewer: Viewer, it: Measurement) -> Bool {
  any key: PageKey { @covers(key) and page_holds(state, viewer, key, it) }
}

spec fn Series.holds_besides(
  self,
  state: State,
  viewer: Viewer,
  skipped: PageKey,
  it: Measurement,
) -> Bool {
  any key: PageKey {
    key != skipped and @covers(key) and page_holds(state, viewer, key, it)
  }
}

// The posted measurement is stored, or else the one that it repeats is.
pub spec fn Series.has_filed(
  self,
  state: State,
  viewer: Viewer,
  timeline: Timeline,
  posted: Measurement,
) -> Bool {
  any first: Measurement {
    @holds(state, viewer, first)
      and first.shares_place(posted)
      and timeline.is_repeat(first, posted)
  }
}

spec fn Series.is_all_that_differs(self, now: State, earlier: State) -> Bool {
  every key: PageKey {
    @covers(key) or identical(now.pages.row(key), earlier.pages.row(key))
  }
}

// Returns the key of the page that holds this step, or that would.
fn Series.page_holding(self, state: State, attempt: Int, step: Int) -> PageKey {
  claim @covers(result)

  earlier = state.pages.all().under(@key()).through(@page_key(attempt, step)).reversed()
  earlier.limit(1).keys().first() else @page_key(0, 0)
}

// Stores the measurements that are new, and returns how many those were. Fails if one contradicts
// what's stored.
pub fn Series.add(
  self,
  edit state: State,
  viewer: Viewer,
  timeline: Timeline,
  take posted: List<Measurement>,
) -> Size {
  proved require @project == viewer.project()

  // All that was posted is filed, nothing is lost, and nothing is made up.
  claim if succeeds {
    every it in old posted { @has_filed(state, viewer, timeline, it) }
  }

  claim every it: Measurement {
    if @holds(old state, viewer, it) { @holds(state, viewer, it) }
  }

  claim every it: Measurement {
    if @holds(state, viewer, it) { @holds(old state, viewer, it) or (old posted).has(it) }
  }

  // Other series are left alone, and this one is counted if any of its pages is written.
  claim identical(state, State {
    ..old state,
    pages: state.pages,
    series_sizes: state.series_sizes,
  })

  claim @is_all_that_differs(state, old state)
  claim state.series_sizes.differs_only_at(old state.series_sizes, @key())
  claim if succeeds {
    state.series_sizes.row(@key()) is not none
      or (identical(state.pages, old state.pages)
        and identical(state.series_sizes, old state.series_sizes))
  }

  posted.sort_by(it => (it.attempt, it.step))
  var done = 0, added = 0
  while done < posted.size {
    invariant every it in posted[..done] { @has_filed(state, viewer, timeline, it) }

    // Nothing is lost.
    invariant every it: Measurement {
      if @holds(old state, viewer, it) { @holds(state, viewer, it) }
    }

    // Nothing is made up. Without this, the proof needs the longest search.
    invariant every it: Measurement {
      if @holds(state, viewer, it) { @holds(old state, viewer, it) or posted.has(it) }
    }

    invariant @is_all_that_differs(state, old state)
    invariant added > 0 or identical(state.pages, old state.pages)

    key = @page_holding(state, posted[done].attempt, posted[done].step)
    next_key = state.pages.all().under(@key()).after(key).limit(1).keys().first()
    count = posted[done..].partition_point(it => {
      next_key is not some(end) or (it.attempt, it.step) < (end.3, end.4)
    })

    added += @add_to_page(edit state, viewer, timeline, key, posted[done..done + count])
    done += count
  }

  if added > 0 {
    size = (state.series_sizes.get(@key()) else 0) + added
    limits.check_quota(size, limits.max_values_per_series, "values of one quantity in a run")
    state.series_sizes.put(@key(), size)
  }

  added
}

fn Series.add_to_page(
  self,
  edit state: State,
  viewer: Viewer,
  timeline: Timeline,
  key: PageKey,
  posted: [Measurement],
) -> Size {
  proved require @project == viewer.project() and @covers(key)

  claim if succeeds {
    every it in posted { @has_filed(state, viewer, timeline, it) }
  }

  claim every it: Measurement {
    if @holds(old state, viewer, it) { @holds(state, viewer, it) }
  }

  claim every it: Measurement {
    if @holds(state, viewer, it) { @holds(old state, viewer, it) or posted.has(it) }
  }

  claim identical(state, State { ..old state, pages: state.pages })
  claim @is_all_that_differs(state, old state)
  claim if succeeds and result == 0 { identical(state.pages, old state.pages) }

  var page = if state.pages.get(key) is some(stored) { copy viewer.open(stored) } else { Page() }
  added = page.add_all(timeline, posted)
  if added > 0 { @replace_page(edit state, viewer, key, page) }
  added
}

// Stores a page in place of the one at `key`, split into as many as it takes.
fn Series.replace_page(self, edit state: State, viewer: Viewer, key: PageKey, page: Page) {
  proved require @project == viewer.project() and @covers(key)
  proved require page.measurements.size > 0
  proved require every it: Measurement {
    if page_holds(state, viewer, key, it) { page.measurements.has(it) }
  }

  claim every it: Measurement {
    @holds(state, viewer, it) == (@holds(old state, viewer, it) or page.measurements.has(it))
  }

  claim identical(state, State { ..old state, pages: state.pages })
  claim @is_all_that_differs(state, old state)

  parts = page.split()
  prove every it: Measurement {
    page.measurements.has(it) == any j in 0..parts.size { parts[j].measurements.has(it) }
  }

  state.pages.put(key, Private(@project, parts[0]))
  prove every it: Measurement {
    page_holds(state, viewer, key, it) == parts[0].measurements.has(it)
  }

  for i in 1..parts.size {
    invariant every it: Measurement {
      @holds(state, viewer, it)
        == (@holds_besides(old state, viewer, key, it)
          or any j in 0..i { parts[j].measurements.has(it) })
    }

    first = parts[i].measurements[0]
    state.pages.insert(@page_key(first.attempt, first.step), Private(@project, parts[i]))
  }
}

// Returns every measurement, including abandoned ones.
pub fn Series.load(self, state: State, viewer: Viewer) -> List<Measurement> {
  claim every it: Measurement { result.has(it) == @holds(state, viewer, it) }

  var found = List<Measurement>()
  found.reserve(state.series_sizes.get(@key()) else 0)
  for row in state.pages.all().under(@key()) {
    invariant every it: Measurement {
      found.has(it) == any key: PageKey {
        @covers(key) and _rest.rows_left().get(key) is none and page_holds(state, viewer, key, it)
      }
    }

    found.extend(viewer.open(row.value()).measurements)
  }

  found
}

// Returns up to `limit` measurements from this attempt and step on, including abandoned ones.
pub fn Series.load_from(
  self,
  state: State,
  viewer: Viewer,
  attempt: Int,
  step: Int,
  limit: Size,
) -> List<Measurement> {
  var found = List<Measurement>()
  for row in state.pages.all().under(@key()).from(@page_holding(state, attempt, step)) {
    for it in viewer.open(row.value()).measurements {
      if found.size == limit { return found }
      if (it.attempt, it.step) >= (attempt, step) { found.push(it) }
    }
  }

  found
}
