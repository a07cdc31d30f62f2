// What the run of values in a table's text says. A `run` is the text's words, from `dense` or
// `sparse` to `end`. Like document.stet, this is only for claims.

import ./cell { is_value, published }

// Whether the run has one value for each of `count` positions, and goes on to its `end`.
pub spec fn is_complete(run: [[u8]], count: Int) -> Bool {
  run.size >= 3
    and run[run.size - 1] == "end"
    and if run[0] == "dense" {
      run.size == count + 2 and every at in 1..run.size - 1 { is_value(run[at]) }
    } else {
      run[0] == "sparse" and is_value(run[1]) and are_entries(run[2..run.size - 1], count)
    }
}

// The word that a complete run has for a position.
pub spec fn word_at(run: [[u8]], position: Int) -> [u8]? {
  if run.size < 3 { return none }
  if run[0] == "dense" { return run.get(1 + position) }
  match run[2..run.size - 1].first_where(entry => position_in(entry) == position) {
    some(entry) => word_in(entry)
    none => run[1]
  }
}

// Every value that a complete run spells, which includes a fill that no position has.
pub spec fn values_in(run: [[u8]]) -> List<List<u8>> {
  if run.size < 3 { return [] }
  if run[0] == "dense" {
    run[1..run.size - 1]
  } else {
    [run[1]] + run[2..run.size - 1].map(word_in)
  }
}

// Whether `word` is the sign for a missing cell, or what may be published of one of a run's values.
pub spec fn is_publishable(word: [u8], run: [[u8]]) -> Bool {
  word == ".." or any stored in values_in(run) { word == published(stored) }
}

pub spec fn are_entries(entries: [[u8]], count: Int) -> Bool {
  every at, entry in entries {
    0 <= position_in(entry) < count
      and is_value(word_in(entry))
      and (at == 0 or position_in(entries[at - 1]) < position_in(entry))
  }
}

// The parts of an entry such as `12=3.5p`. One that has no position gets -1.
pub spec fn position_in(entry: [u8]) -> Int { parsed_int(entry.cut('=').0) else -1 }

pub spec fn word_in(entry: [u8]) -> [u8] { entry.cut('=').1 else [] }
