// Saves and loads a series, which is all that one run has posted of one quantity.
//
// Its pages divide it up without gaps. Each holds what lies from its own key up to the next page's,
// and the first one's key is attempt 0, step 0.
import error
import server/private_rows { Private }
import ./access { Viewer }
import ./limits
import ./page { Page }
import ./state { PageKey, State }
import ./timeline { Measurement, Timeline }

pub data Series { project: Text, quantity: Text, run: Text }

fn Series.key(self) -> (Text, Text, Text) { (@project, @quantity, @run) }

fn Series.page_key(self, attempt: Int, step: Int) -> PageKey {
  (@project, @quantity, @run, attempt, step)
}

pub spec fn Series.covers(self, key: PageKey) -> Bool {
  key.0 == @project and key.1 == @quantity and key.2 == @run
}

spec fn Series.is_all_that_differs(self, now: State, earlier: State) -> Bool {
  every key: PageKey {
    @covers(key) or identical(now.pages.row(key), earlier.pages.row(key))
  }
}

// Returns the key of the page that holds this step, or that would.
fn Series.page_holding(self, state: State, attempt: Int, step: Int) -> PageKey {
  claim @covers(result)

  earlier = state.pages.all().under(@key()).through(@page_key(attempt, step)).reversed()
  earlier.limit(1).keys().first() else @page_key(0, 0)
}

// Stores the measurements that are new, and returns how many those were. Fails if one contradicts
// what's stored.
pub fn Series.add(
  self,
  edit state: State,
  viewer: Viewer,
  timeline: Timeline,
  take posted: List<Measurement>,
) -> Size {
  // Other series are left alone, and this one is counted if any of its pages is written.
  claim identical(state, State {
    ..old state,
    pages: state.pages,
    series_sizes: state.series_sizes,
  })

  claim @is_all_that_differs(state, old state)
  claim state.series_sizes.differs_only_at(old state.series_sizes, @key())
  claim if succeeds {
    state.series_sizes.row(@key()) is not none
      or (identical(state.pages, old state.pages)
        and identical(state.series_sizes, old state.series_sizes))
  }

  posted.sort_by(it => (it.attempt, it.step))
  var done = 0, added = 0
  while done < posted.size {
    invariant @is_all_that_differs(state, old state)
    invariant added > 0 or identical(state.pages, old state.pages)

    key = @page_holding(state, posted[done].attempt, posted[done].step)
    next_key = state.pages.all().under(@key()).after(key).limit(1).keys().first()
    count = posted[done..].partition_point(it => {
      next_key is not some(end) or (it.attempt, it.step) < (end.3, end.4)
    })

    added += @add_to_page(edit state, viewer, timeline, key, posted[done..done + count])
    done += count
  }

  if added > 0 {
    size = (state.series_sizes.get(@key()) else 0) + added
    limits.check_quota(size, limits.max_values_per_series, "values of one quantity in a run")
    state.series_sizes.put(@key(), size)
  }

  added
}

fn Series.add_to_page(
  self,
  edit state: State,
  viewer: Viewer,
  timeline: Timeline,
  key: PageKey,
  posted: [Measurement],
) -> Size {
  proved require @covers(key)

  claim identical(state, State { ..old state, pages: state.pages })
  claim @is_all_that_differs(state, old state)
  claim if succeeds and result == 0 { identical(state.pages, old state.pages) }

  var page = if state.pages.get(key) is some(stored) { copy viewer.open(stored) } else { Page() }
  var added = 0
  for new in posted {
    match page.add(new) {
      none => added += 1
      some(first) => if not timeline.is_repeat(first, new) {
        fail error.conflict(
          "step {new.step} already has another value, so announce the restart first",
          code: "step_differs",
        )
      }
    }
  }

  if added == 0 { return 0 }
  for i, part in page.split() {
    first = part.measurements[0]
    part_key = if i == 0 { key } else { @page_key(first.attempt, first.step) }
    state.pages.put(part_key, Private(@project, part))
  }

  added
}

// Returns every measurement, including abandoned ones.
pub fn Series.load(self, state: State, viewer: Viewer) -> List<Measurement> {
  var found = List<Measurement>()
  found.reserve(state.series_sizes.get(@key()) else 0)
  for row in state.pages.all().under(@key()) { found.extend(viewer.open(row.value()).measurements) }
  found
}

// Returns up to `limit` measurements from this attempt and step on, including abandoned ones.
pub fn Series.load_from(
  self,
  state: State,
  viewer: Viewer,
  attempt: Int,
  step: Int,
  limit: Size,
) -> List<Measurement> {
  var found = List<Measurement>()
  for row in state.pages.all().under(@key()).from(@page_holding(state, attempt, step)) {
    for it in viewer.open(row.value()).measurements {
      if found.size == limit { return found }
      if (it.attempt, it.step) >= (attempt, step) { found.push(it) }
    }
  }

  found
}
