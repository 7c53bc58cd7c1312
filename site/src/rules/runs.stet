// Turns a value for each minute into stretches of minutes that agree.
import ./span { Span, longest_show }

pub data Run<T> { span: Span, value: T }

// Minutes that have no value are in no run.
pub fn runs<T: Equal + Copy>(values: [T?]) -> List<Run<T>> {
  require values.size <= longest_show
  claim every run in result { is_steady(run, values) }
  claim are_distinct(result)
  claim every minute, value in values {
    if value is not none {
      any run in result { run.span.has(minute) }
    }
  }

  var found = List<Run<T>>(), start = 0
  for minute, entry in values {
    invariant every at in start..minute { minute < values.size and values[at] == values[minute] }
    invariant every at in 0..start {
      if values[at] is not none {
        any run in found { run.span.has(at) }
      }
    }

    invariant are_distinct(found) and every run in found {
      run.span.end < start
        or (run.span.end == start and (start == values.size or values[start] != some(run.value)))
    }

    end = minute + 1
    if end < values.size and values[end] == entry { continue }
    if entry is some(value) { found.push(Run { span: Span { start, end }, value }) }
    start = end
  }

  found
}

pub spec fn is_steady<T: Equal + Copy>(run: Run<T>, values: [T?]) -> Bool {
  run.span.end <= values.size
    and every minute in run.span.start..run.span.end { values[minute] == some(run.value) }
}

// Whether the runs are in order, no minute is in two of them, and no two could be joined into one.
pub spec fn are_distinct<T: Equal + Copy>(found: [Run<T>]) -> Bool {
  every later in 0..found.size {
    every earlier in 0..later {
      (a, b) = (found[earlier], found[later])
      a.span.end < b.span.start or (a.span.end == b.span.start and a.value != b.value)
    }
  }
}

test "equal neighbors make one run, and a gap ends it" {
  values: List<Int?> = [none, 4, 4, 5, none, 5]
  expect runs(values).map(run => "{run.span.start}-{run.span.end}: {run.value}")
    == ["1-3: 4", "3-4: 5", "5-6: 5"]
}
