// Remembers what a message's plain version says, which its HTML version neither repeats nor
// overrules.
import ./entry { Entry }
import ./item { Cents, Item, Reference }

pub type PlainVersion {
  items: Set<Item> = Set(),

  // These are from notices that have an amount, and another that isn't the same.
  doubtful_references: Set<Reference> = Set(),
  doubtful_amounts: Set<Cents> = Set(),
}

pub fn PlainVersion.new() -> PlainVersion { PlainVersion {} }

pub fn PlainVersion.add(edit self, entry: Entry) {
  if entry.item() is some(found) {
    @items.add(found)
  } else if entry.reference() is some(reference) and not entry.readable_amounts().is_empty() {
    @doubtful_references.add(reference)
    @doubtful_amounts.add_all(entry.readable_amounts())
  }
}

// Whether an entry of the HTML version is one that the plain version has settled.
pub fn PlainVersion.covers(self, entry: Entry) -> Bool {
  if entry.item() is some(found) {
    return @items.has(found) or @doubtful_references.has(found.reference)
  }

  not entry.has(:reference) and @doubtful_amounts.has_any(entry.readable_amounts())
}
