// Compares the library with the model in plain.tests, on random tables and requests.

import random
import /cube { describe, extract }
import /src/request { Request }
import ./drawn { random_request, random_table, secret, spelled }
import ./plain { facts_of, plain_extract, read_plain }

test "every selected cell keeps its value, marks, labels and footnotes" (seed: u64) {
  var rng = random.new(seed)
  stored = random_table(edit rng)
  text = spelled(stored, edit rng)
  expect read_plain(text) == stored
  expect describe(text) == stored.headings

  request = random_request(stored.headings, edit rng)
  written = extract(text, request)
  published = read_plain(written)
  expect (published.headings, facts_of(published)) == plain_extract(stored, request)

  // Other secrets give the same text, and the library reads its own text back unchanged.
  expect extract(text.replace(secret, "123456789"), request) == written
  expect extract(written, Request {}) == written
}
