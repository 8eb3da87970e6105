// Adds text to a file without disturbing what's there.

// `at` is an offset in the file as it was before any insertion.
pub data Insertion { at: Size, text: Text }

// Cuts the insertions out again, starting with the last. Returns none if one isn't in its place.
pub spec fn undo(bytes: [u8], insertions: [Insertion]) -> [u8]? {
  last = insertions.last() else return bytes
  earlier = insertions[..insertions.size - 1]
  start = last.at + earlier.sum(insertion => insertion.text.size)
  end = start + last.text.size
  if start < 0 or end > bytes.size or bytes[start..end] != last.text.bytes { return none }
  undo(bytes[..start] + bytes[end..], earlier)
}

pub fn are_in_order(insertions: [Insertion], file_size: Size) -> Bool {
  (insertions.all(insertion => insertion.at <= file_size))
    and (every i in 1..insertions.size { insertions[i - 1].at <= insertions[i].at })
}

pub fn insert(file: [u8], insertions: [Insertion]) -> List<u8> {
  require are_in_order(insertions, file.size)

  // Apart from the insertions, the result is the file byte for byte.
  claim undo(result, insertions) == file

  var spliced = List<u8>(), copied: Size = 0
  for count, insertion in insertions {
    invariant spliced.size == copied + insertions[..count].sum(done => done.text.size)

    // Stopping here and copying the rest would be right for the insertions so far.
    invariant undo(spliced + file[copied..], insertions[..count]) == file

    spliced.extend(file[copied..insertion.at])
    spliced.extend(insertion.text)
    copied = insertion.at
  }

  spliced.extend(file[copied..])
  spliced
}

expect insert("ac", []) == "ac".bytes

expect insert("ac", [Insertion { at: 1, text: "b" }, Insertion { at: 2, text: "de" }])
  == "abcde".bytes
