// Compares the library with the model in plain.tests, on random tables and requests.

import random { Rng }
import /cube { describe, extract }
import /src/faults { BadTable }
import /src/request { BadRequest, Choice, Request }
import /src/sum { Sum }
import ./drawn {
  damaged, random_figure, random_figures, random_grouping, random_hollow_table, random_leaving_out,
  random_request, random_table, secret, spelled, spoil, spoiled, strays, with_spoiled_groups,
}
import ./plain { PlainTable, exact_sum, facts_of, is_within, objections, plain_extract, read_plain }

fn expect_extract(written: Str, stored: PlainTable, request: Request) {
  published = read_plain(written) else panic("not a sound table: {written}")
  expect (published.headings, facts_of(published)) == plain_extract(stored, request)
  expect_broadest(published)
  expect_shortest(written, published.words)
}

// No place could do without one of its labels, or is inside another of the same footnote.
fn expect_broadest(published: PlainTable) {
  facts = facts_of(published)
  for (note, place) in published.places {
    expect published.places.count(other => other.0 == note and is_within(place, other.1)) == 1
    for dropped in place {
      wider = place.filter(label => label != dropped)
      expect facts.any((cell, fact) => is_within(cell, wider) and not fact.notes.has(note))
    }
  }
}

// Spells the values in every form that could be the shortest, with the dense one first.
fn expect_shortest(written: Str, words: [Text]) {
  var forms: List<Text> = ["dense {words.join(" ")} end "]
  for fill in Set.of(words).keys().sorted() {
    var form = "sparse {fill} "
    for position, word in words {
      if word != fill { form.add("{position}={word} ") }
    }

    forms.push(form + "end ")
  }

  shortest = forms.min_by(form => form.size) else panic("there is always the dense form")
  expect written.replace("\n", " ").ends_with(`" ` + shortest)
}

test "every selected cell keeps its value, marks, labels and footnotes" (seed: u64) {
  var rng = random.new(seed)
  stored = random_table(edit rng)
  text = spelled(stored, edit rng)
  expect read_plain(text) == stored
  expect describe(text) == stored.headings

  request = random_request(stored.headings, edit rng)
  written = extract(text, request)
  expect_extract(written, stored, request)

  // Other secrets give the same text, and the library reads its own text back unchanged.
  expect extract(text.replace(secret, "123456789"), request) == written
  expect extract(written, Request {}) == written
}

test "a request is refused exactly if it doesn't fit the table, and for a true reason" (seed: u64) {
  var rng = random.new(seed)
  stored = random_table(edit rng)
  text = spelled(stored, edit rng)
  for _ in 0..10 {
    request = spoiled(random_request(stored.headings, edit rng), edit rng)
    expect_answer_or_objection(text, stored, request)
  }
}

fn expect_answer_or_objection(text: Str, stored: PlainTable, request: Request) {
  reasons = objections(stored.headings, request)
  written = extract(text, request) catch BadRequest(reason) {
    expect reasons.has(reason)
    return
  }

  expect reasons == []
  expect_extract(written, stored, request)
}

test "every grouped cell has its parts' sum, marks and footnotes" (seed: u64) {
  var rng = random.new(seed)
  stored = if rng.below(3) == 0 { random_table(edit rng) } else { random_figures(edit rng) }
  request = random_grouping(stored.headings, edit rng)
  written = extract(spelled(stored, edit rng), request)
  expect_extract(written, stored, request)
  expect_same_for_other_secrets(written, stored, request, edit rng)
}

// It's the same if the confidential cells hold other things, however the text is then spelled.
fn expect_same_for_other_secrets(
  written: Str,
  stored: PlainTable,
  request: Request,
  edit rng: Rng,
) {
  secrets = ["", "0", "..", "-5.125", "9".repeat(70)]
  words = stored.words.map(word => {
    marks = word.trim_start_chars(ascii_set("+-.0123456789"))
    if word.has('c') { secrets[rng.below(secrets.size)] + marks } else { word }
  })

  expect extract(spelled(PlainTable { ..stored, words }, edit rng), request) == written
}

test "groups are refused exactly if they don't fit the table, and for a true reason" (seed: u64) {
  var rng = random.new(seed)
  stored = random_table(edit rng)
  text = spelled(stored, edit rng)
  for round in 0..10 {
    sound = random_grouping(stored.headings, edit rng)
    request = if round < 8 {
      with_spoiled_groups(sound, edit rng)
    } else {
      spoiled(sound, edit rng)
    }

    expect_answer_or_objection(text, stored, request)
  }
}

test "just the empty categories are left out, as if the others had been asked for" (seed: u64) {
  var rng = random.new(seed)
  stored = if rng.below(5) == 0 { random_table(edit rng) } else { random_hollow_table(edit rng) }
  text = spelled(stored, edit rng)
  for _ in 0..3 {
    request = random_leaving_out(stored.headings, edit rng)
    written = extract(text, request)
    expect_extract(written, stored, request)
    expect_same_for_other_secrets(written, stored, request, edit rng)
    expect extract(text, asking_only_for(written, request)) == written
  }
}

// Returns a request that names each category and group of an answer, and leaves nothing out.
fn asking_only_for(written: Str, request: Request) -> Request {
  var plain = Request { layout: request.layout, groupings: request.groupings }
  for dimension in describe(written).dimensions {
    if edit plain.groupings.first_where(one => one.dimension == dimension.name) is some(grouping) {
      grouping.groups.retain(group => dimension.categories.has(group.label))
    } else {
      plain.selection.push(Choice { dimension: dimension.name, categories: dimension.categories })
    }
  }

  plain
}

test "leaving out is refused exactly if the request is bad, even in an empty part" (seed: u64) {
  var rng = random.new(seed)
  stored = random_hollow_table(edit rng)
  text = spelled(stored, edit rng)
  for _ in 0..10 {
    var request = random_leaving_out(stored.headings, edit rng)
    match rng.below(3) {
      0 => request = spoiled(request, edit rng)
      1 => request = with_spoiled_groups(request, edit rng)
      else => spoil(edit request.leave_out_empty, edit rng)
    }

    expect_answer_or_objection(text, stored, request)
  }
}

test "a sum of figures of any length is the one that big integers give" (seed: u64) {
  var rng = random.new(seed)
  for _ in 0..20 {
    var sum = Sum.zero(), figures = List<Text>()
    for _ in 0..1 + rng.below(4) {
      figure = random_figure(edit rng)
      times = 1 + rng.below(3)
      sum.add(Sum.of(figure), times)
      figures.grow_by(times, figure)
    }

    expect sum.figure() == exact_sum(figures)
  }
}

// `twin` is the same text with other secrets. A refusal has to be the same for both.
fn expect_model_verdict(text: Str, twin: Str, edit rng: Rng) {
  if read_plain(text) is some(stored) {
    request = random_request(stored.headings, edit rng)
    expect describe(text) == stored.headings
    expect_extract(extract(text, request), stored, request)
  } else {
    expect describe(text) fails BadTable { .. }
    _ = extract(text, Request {}) catch BadTable(bad) {
      expect not "{bad.fault}".contains("7")
      expect describe(twin) fails BadTable(other) and other == bad
      return
    }

    panic("accepted: {text}")
  }
}

test "damaged text is read as the model reads it, or refused whatever its secrets are" (seed: u64) {
  var rng = random.new(seed)
  text = spelled(random_table(edit rng), edit rng)
  twin = text.replace(secret, "888888")
  for _ in 0..20 {
    var same_rng = copy rng
    damaged_text = damaged(text, edit rng)
    expect_model_verdict(damaged_text, damaged(twin, edit same_rng), edit rng)
  }
}

test "so is every text that is one character away from a small table" {
  headings = """
    table "T"
    row "R": "a" "b"
    column "C": "a" "a""b"
    note "N"
      on "R"="a" "C"="a"
    """

  values = each("dense\n0 -1.5p\n.. {secret}c", "sparse {secret}c\n0=0\n2=..\n3={secret}pc")
  text = "{headings}\n{values}\nend\n"
  twin = text.replace(secret, "888888")
  var rng = random.new(1)
  for start in 0..text.size {
    for end in start..=start + 1 {
      for stray in strays {
        damaged_twin = twin[..start] + stray + twin[end..]
        expect_model_verdict(text[..start] + stray + text[end..], damaged_twin, edit rng)
      }
    }
  }
}
