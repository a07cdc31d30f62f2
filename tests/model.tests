// Compares the library with the model in plain.tests, on random tables and requests.

import random
import /cube { describe, extract }
import /src/request { BadRequest, Request }
import ./drawn { random_request, random_table, secret, spelled, spoiled }
import ./plain { facts_of, objections, plain_extract, read_plain }

test "every selected cell keeps its value, marks, labels and footnotes" (seed: u64) {
  var rng = random.new(seed)
  stored = random_table(edit rng)
  text = spelled(stored, edit rng)
  expect read_plain(text) == stored
  expect describe(text) == stored.headings

  request = random_request(stored.headings, edit rng)
  written = extract(text, request)
  published = read_plain(written)
  expect (published.headings, facts_of(published)) == plain_extract(stored, request)

  // Other secrets give the same text, and the library reads its own text back unchanged.
  expect extract(text.replace(secret, "123456789"), request) == written
  expect extract(written, Request {}) == written
}

test "a request is refused exactly if it doesn't fit the table, and for a true reason" (seed: u64) {
  var rng = random.new(seed)
  stored = random_table(edit rng)
  text = spelled(stored, edit rng)
  for _ in 0..10 {
    request = spoiled(random_request(stored.headings, edit rng), edit rng)
    reasons = objections(stored.headings, request)
    written = extract(text, request) catch BadRequest(reason) {
      expect reasons.has(reason)
      continue
    }

    expect reasons == []
    published = read_plain(written)
    expect (published.headings, facts_of(published)) == plain_extract(stored, request)
  }
}
