// Adds text to a file without disturbing what's there.

// `at` is an offset in the file as it was before any insertion.
pub data Insertion { at: Size, text: Text }

// Cuts the insertions out again, starting with the last. Returns none if one isn't in its place.
pub spec fn undo(bytes: [u8], insertions: [Insertion]) -> [u8]? {
  last = insertions.last() else return bytes
  earlier = insertions[..insertions.size - 1]
  start = last.at + earlier.sum(insertion => insertion.text.size)
  end = start + last.text.size
  if start < 0 or end > bytes.size or bytes[start..end] != last.text.bytes { return none }
  undo(bytes[..start] + bytes[end..], earlier)
}

proof fn undo_last(head: [u8], insertions: [Insertion], rest: [u8]) {
  require insertions.size > 0
  require head.size
    == insertions[insertions.size - 1].at
      + insertions[..insertions.size - 1].sum(done => done.text.size)
  claim undo(head + insertions[insertions.size - 1].text.bytes + rest, insertions)
    == undo(head + rest, insertions[..insertions.size - 1])
}

// The insertions have to be in order, and inside the file.
pub fn insert(file: [u8], insertions: [Insertion]) -> List<u8> {
  // Apart from the insertions, the result is the file byte for byte.
  claim undo(result, insertions) == file

  var spliced = List<u8>(), copied: Size = 0
  for count, insertion in insertions {
    invariant copied <= file.size
    invariant spliced.size == copied + insertions[..count].sum(done => done.text.size)
    invariant undo(spliced + file[copied..], insertions[..count]) == file

    spec before = spliced + file[copied..]
    spliced.extend(file[copied..insertion.at])
    prove spliced + file[insertion.at..] == before
    proof undo_last(spliced, insertions[..count + 1], file[insertion.at..])
    spliced.extend(insertion.text)
    copied = insertion.at
  }

  spliced.extend(file[copied..])
  spliced
}

expect insert("ac", []) == "ac".bytes

expect insert("ac", [Insertion { at: 1, text: "b" }, Insertion { at: 2, text: "de" }])
  == "abcde".bytes
