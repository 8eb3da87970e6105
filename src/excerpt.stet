// Cuts a run's review down to one correspondent's part. All of the mail has been judged by then,
// so what's left out still bears on the verdicts that are shown.
import ./correspondents { Correspondents, Name }
import ./review { Review }

// Returns the review as it is if there's no name.
pub fn narrow(take whole: Review, only: Name?, correspondents: Correspondents?) -> Review {
  name = only else return whole
  list = correspondents else panic("the name came from a list")

  var part = whole
  part.only = name
  part.correspondents = Set.of([name])
  part.queries.retain(query => list.find(query.sender) == name)
  part
}
