// Lays out a run's results for the clerk.
import unicode
import zone { Zone }
import ./calendar { Calendar }
import ./correspondents { Correspondents, Name }
import ./excerpt
import ./item { dollars, format_dollars, format_total }
import ./matching { Arrival, Mismatch }
import ./review { Query, Result, Review }
import ./totals { cents_of, count_of }

// Every row is as wide as the widest, so one sender's endless subject would spoil a whole table.
const max_cell_bytes = 160

table Section | title: Str                   | tally: Str   | last_headings: [Str] {
  late        | "Late returns"               | "late"       | ["Due by end of", "Reason"]
  unclear     | "Returns that may be late"   | "maybe late" | ["Due by end of", "Reason"]
  on_time     | "Returns on time"            | "on time"    | ["Due by end of", "Reason"]
  unmatched   | "Notices that match nothing" | "unmatched"  | ["Why"]
  duplicate   | "Duplicates"                 | "duplicate"  | ["Repeats"]
}

// The claims' own wording of where a result is listed.
spec fn is_listed_in(found: Result, section: Section, only: Name?) -> Bool {
  if only is some(name) and found.finding.notice.sender != :listed(name) { return false }

  match section {
    :late => found.outcome is :matched(_, :late)
    :unclear => found.outcome is :matched(_, :unclear)
    :on_time => found.outcome is :matched(_, :on_time)
    :unmatched => found.outcome is :unmatched(_) and not found.is_dismissed
    :duplicate => found.outcome is :duplicate(_)
  }
}

// Whether the row begins with the result's message, reference, amount and any correspondent.
spec fn is_row_of(row: [Text], found: Result) -> Bool {
  item = found.finding.notice.item
  row.size >= 3
    and row[0] == signed_decimal(found.message)
    and row[1] == item.reference
    and row[2] == dollars(item.cents)
    and if found.finding.notice.sender is :listed(name) { row.size >= 4 and row[3] == name }
}

// Whether `report` has a table that was laid out with this title and a row for `found`.
spec fn shows(report: [u8], section: Section, found: Result) -> Bool {
  any format_section(title, _, body, _) returned text {
    title == section.title and report.contains(text) and any row in body { is_row_of(row, found) }
  }
}

// Whether the row has the counts and amounts of the correspondent's matches among `results`.
spec fn is_total_row(row: [Text], name: Name, results: [Result]) -> Bool {
  row.size == 5
    and row[0] == name
    and row[1] == signed_decimal(count_of(results, name, is_late_only: false))
    and row[2] == dollars(cents_of(results, name, is_late_only: false))
    and row[3] == signed_decimal(count_of(results, name, is_late_only: true))
    and row[4] == dollars(cents_of(results, name, is_late_only: true))
}

spec fn with_matches(names: [Name], results: [Result]) -> [Name] {
  names.filter(name => count_of(results, name, is_late_only: false) > 0)
}

// Whether there's a row for each of `names` that has a match, in order, and for no other.
spec fn are_total_rows(rows: [List<Text>], names: [Name], results: [Result]) -> Bool {
  shown = with_matches(names, results)
  rows.size == shown.size and every at, name in shown { is_total_row(rows[at], name, results) }
}

// Whether `report` has a table of these totals, if there are any.
spec fn shows_totals(report: [u8], names: [Name], results: [Result]) -> Bool {
  with_matches(names, results).is_empty() or any format_section(title, _, body, _) returned text {
    title == "By correspondent" and report.contains(text) and are_total_rows(body, names, results)
  }
}

pub fn format(review: Review, calendar: Calendar) -> Text {
  // Every result that's covered and isn't settled has a row under the title for its outcome.
  claim every found in review.results {
    every section: Section {
      if is_listed_in(found, section, review.only) { shows(result, section, found) }
    }
  }

  // Each correspondent's counts and amounts are those of its matches in this report.
  claim if review.correspondents is some(names) {
    shows_totals(result, names.keys(), review.results)
  }

  // No table has any other rows.
  claim before format_section(title, _, body, _) {
    (any section: Section {
      title == section.title and body == section_rows(review, section, calendar.zone)
    })
      or (title == "To read by hand"
        and body == review.queries.flat_map(query => query_rows(query)))
      or (title == "By correspondent"
        and review.correspondents is some(names)
        and are_total_rows(body, names.keys(), review.results))
  }

  var report = "", tallies = List<Text>()
  for done, section in Section.all {
    invariant every found in review.results {
      every earlier: Section {
        if Int(earlier) < done and is_listed_in(found, earlier, review.only) {
          shows(report, earlier, found)
        }
      }
    }

    body = section_rows(review, section, calendar.zone)
    tallies.push("{body.size} {section.tally}")
    if not body.is_empty() {
      headings = section_headings(section, has_list: review.correspondents is not none)
      append(edit report, format_section(section.title, headings, body, [:right, :left, :right]))
    }
  }

  if not review.queries.is_empty() {
    body = review.queries.flat_map(query => query_rows(query))
    headings: List<Text> = ["Message", "From", "Subject", "Problem"]
    append(edit report, format_section("To read by hand", headings, body, [:right]))
  }

  if review.correspondents is some(names) {
    body = total_rows(names.keys(), review.results)
    if not body.is_empty() {
      headings: List<Text> = ["From", "Returns", "Amount", "Late", "Late amount"]
      alignments: [unicode.Align; 5] = [:left, :right, :right, :right, :right]
      append(edit report, format_section("By correspondent", headings, body, alignments))
    }
  }

  append(edit report, format_rest(review, calendar, tallies))
  report
}

// Adds to the report, and loses nothing that's there.
fn append(edit report: Text, part: Str) {
  claim report.contains(part)
  claim every earlier: Text {
    if (old report).contains(earlier) { report.contains(earlier) }
  }

  report.add(part)
}

// Returns what follows the tables.
fn format_rest(review: Review, calendar: Calendar, tallies: [Text]) -> Text {
  var rest = ""
  for year in years_without_holidays(review, calendar) {
    rest.add("Check the late returns: the calendar lists no holiday in {year}.\n")
  }

  for number in review.dismissed {
    rest.add("Message {number} is dismissed after this report.\n")
  }

  settled = review.results.count(result => review.covers(result) and result.is_settled())
  rest.add("{tallies.join(", ")}, {review.queries.size} to read, {settled} handled before.\n")
  rest
}

// Last year's calendar would make a return look late after New Year's Day.
fn years_without_holidays(review: Review, calendar: Calendar) -> List<Int> {
  var years = Set<Int>()
  for result in review.results {
    if review.covers(result) and result.outcome is :matched(deposit, :late | :unclear) {
      years.add(deposit.deadline.day.year)
    }
  }

  years.keys().filter(year => not calendar.has_holiday_in(year))
}

spec fn are_shortened(shown: [Text], row: [Text]) -> Bool {
  shown.size == row.size and every at, cell in row { cell.size > 160 or shown[at] == cell }
}

// `format_table` also keeps a sender's control characters from reaching the terminal.
fn format_section(
  title: Str,
  headings: List<Text>,
  body: [List<Text>],
  alignments: [unicode.Align],
) -> Text {
  // Every row goes into the table, below the headings.
  claim any unicode.format_table(shown, _) returned lines {
    result == "{title}\n{lines}\n"
      and shown.size == body.size + 1
      and every at, row in body { are_shortened(shown[at + 1], row) }
  }

  var rows: List<List<Text>> = [headings]
  for row in body { rows.push(row.map(cell => shorten(cell))) }
  "{title}\n{unicode.format_table(rows, alignments)}\n"
}

fn shorten(cell: Str) -> Text {
  if cell.size <= max_cell_bytes { cell } else { "{cell.first_bytes(max_cell_bytes)}..." }
}

// A message's address and subject go in each of its rows. One that's 50 KB long, in 100,000 rows,
// would fill memory before `format_section` could shorten it, so these are cut as they're copied.
// The second cut adds a dot or two if the first stopped short of a character.
fn shorten_early(repeated: Str) -> Text { shorten(repeated) }

fn query_rows(query: Query) -> List<List<Text>> {
  query.problems.map(problem => [
    "{query.message}",
    shorten_early(query.sender),
    shorten_early(query.subject),
    problem,
  ])
}

fn total_rows(names: [Name], results: [Result]) -> List<List<Text>> {
  claim are_total_rows(result, names, results)

  by_name = totals.by_correspondent(results)
  var rows = List<List<Text>>()
  for count, name in names {
    invariant are_total_rows(rows, names[..count], results)

    totals.Totals { all, late } = by_name.get(name) else continue
    rows.push([
      name,
      "{all.count}",
      format_total(all.cents),
      "{late.count}",
      format_total(late.cents),
    ])
  }

  rows
}

fn section_of(found: Result) -> Section? {
  if found.is_settled() { return none }

  match found.outcome {
    :skipped => none
    :matched(_, :on_time) => :on_time
    :matched(_, :late) => :late
    :matched(_, :unclear) => :unclear
    :duplicate(_) => :duplicate
    :unmatched(_) => :unmatched
  }
}

fn section_headings(section: Section, has_list: Bool) -> List<Text> {
  var headings: List<Text> = ["Message", "Reference", "Amount"]
  if has_list { headings.push("From") }
  headings.push("Arrived")
  for heading in section.last_headings { headings.push(heading) }
  headings
}

fn section_rows(review: Review, section: Section, bank_zone: Zone) -> List<List<Text>> {
  // There's a row for each result that belongs here, and for no other.
  claim result.size == review.results.count(found => is_listed_in(found, section, review.only))
  claim every found in review.results {
    if is_listed_in(found, section, review.only) {
      any row in result { is_row_of(row, found) }
    }
  }

  claim every row in result {
    any found in review.results {
      is_listed_in(found, section, review.only) and is_row_of(row, found)
    }
  }

  // What a row says doesn't depend on who the report is for.
  claim every found in review.results {
    if is_listed_in(found, section, review.only) {
      result.has(cells(found, review.results, review.addresses, bank_zone))
    }
  }

  claim every row in result {
    any found in review.results {
      is_listed_in(found, section, review.only)
        and row == cells(found, review.results, review.addresses, bank_zone)
    }
  }

  var rows = List<List<Text>>()
  for found in review.results {
    if review.covers(found) and section_of(found) == section {
      rows.push(cells(found, review.results, review.addresses, bank_zone))
    }
  }

  rows
}

// Each row in a table of notices for one correspondent is that correspondent's, and is in the same
// table of the full report, cell for cell.
pub proof fn rows_are_from_full_report(
  whole: Review,
  name: Name,
  list: Correspondents,
  bank_zone: Zone,
) {
  require whole.only is none

  claim every section: Section {
    if excerpt.narrow(whole, name, list) returns part
        and section_rows(part, section, bank_zone) returns rows
        and section_rows(whole, section, bank_zone) returns full_rows {
      every row in rows { row.size >= 4 and row[3] == name and full_rows.has(row) }
    }
  }
}

fn cells(found: Result, results: [Result], addresses: [Text], bank_zone: Zone) -> List<Text> {
  claim is_row_of(result, found)

  notice = found.finding.notice
  arrival = format_arrival(notice.arrival, bank_zone)
  last: List<Text> = match found.outcome {
    :skipped => panic("a settled notice has no row")
    :matched(deposit, _) => ["{deposit.deadline.day}", found.finding.reason?.value else ""]
    :duplicate(original) => [name_original(found, results[original])]
    :unmatched(why) => [explain(why, bank_zone)]
  }

  var row: List<Text> = [
    "{found.message}",
    notice.item.reference,
    format_dollars(notice.item.cents),
  ]
  match notice.sender {
    :anyone => {}
    :listed(name) => row.push(name)
    :unlisted => row.push(shorten_early(addresses[found.message - 1]))
  }

  row.push(arrival)
  row + last
}

// An earlier run may have called the original late, which an older notice puts in doubt.
fn name_original(duplicate: Result, original: Result) -> Text {
  is_older = duplicate.finding.notice.arrival.is_ahead_of(original.finding.notice.arrival)
  "message {original.message}{if is_older { ", but arrived before it" } else { "" }}"
}

fn explain(mismatch: Mismatch, bank_zone: Zone) -> Text {
  match mismatch {
    :no_deposit => "no deposit has this reference"
    :other_amount(deposit) => "the deposit is for {format_dollars(deposit.item.cents)}"
    :before_presentment(deposit) =>
      "the deposit was presented later, at {format_time(deposit.presented_at, bank_zone)}"
    :unlisted_sender => "the sender isn't listed"
  }
}

fn format_arrival(arrival: Arrival, bank_zone: Zone) -> Text {
  latest = arrival.latest else return "unknown"
  if arrival.earliest == latest and arrival.source is :our_stamp {
    return format_time(latest, bank_zone)
  }

  "by {format_time(latest, bank_zone)}"
}

fn format_time(time: Moment, bank_zone: Zone) -> Text { bank_zone.format("%F %T %Z", time) }
