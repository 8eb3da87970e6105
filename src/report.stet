// Lays out a run's results for the clerk.
import unicode
import zone { Zone }
import ./calendar { Calendar }
import ./item { format_dollars }
import ./matching { Arrival, Mismatch }
import ./review { Query, Result, Review }

// Every row is as wide as the widest, so one sender's endless subject would spoil a whole table.
const max_cell_bytes = 160

table Section | title: Str                   | tally: Str   | last_headings: Str {
  late        | "Late returns"               | "late"       | "Due by end of,Reason"
  unclear     | "Returns that may be late"   | "maybe late" | "Due by end of,Reason"
  on_time     | "Returns on time"            | "on time"    | "Due by end of,Reason"
  unmatched   | "Notices that match nothing" | "unmatched"  | "Why"
  duplicate   | "Duplicates"                 | "duplicate"  | "Repeats"
}

pub fn format(review: Review, calendar: Calendar) -> Text {
  bank_zone = calendar.zone
  var rows = Map<Section, List<List<Text>>>()
  for result in review.results {
    if result.is_settled() { continue }

    (section, last_cells) = place(result, review, bank_zone)
    rows.get_or_insert(section, []).push(notice_cells(result, bank_zone) + last_cells)
  }

  var report = "", tallies = List<Text>()
  for section in Section.all {
    tallies.push("{rows.get(section)?.size else 0} {section.tally}")
    if rows.get(section) is some(body) {
      headings = "Message,Reference,Amount,Arrived,{section.last_headings}"
      report.add(format_section(section.title, headings, body, [:right, :left, :right]))
    }
  }

  if not review.queries.is_empty() {
    body = review.queries.flat_map(query => query_rows(query))
    report.add(format_section("To read by hand", "Message,From,Subject,Problem", body, [:right]))
  }

  for year in years_without_holidays(review, calendar) {
    report.add("Check the late returns: the calendar lists no holiday in {year}.\n")
  }

  for number in review.dismissed {
    report.add("Message {number} is dismissed after this report.\n")
  }

  settled = review.results.count(result => result.is_settled())
  report.add("{tallies.join(", ")}, {review.queries.size} to read, {settled} handled before.\n")
  report
}

// Last year's calendar would make a return look late after New Year's Day.
fn years_without_holidays(review: Review, calendar: Calendar) -> List<Int> {
  var years = Set<Int>()
  for result in review.results {
    if result.outcome is :matched(deposit, :late | :unclear) {
      years.add(deposit.deadline.day.year)
    }
  }

  years.keys().filter(year => not calendar.has_holiday_in(year))
}

// `format_table` also keeps a sender's control characters from reaching the terminal.
fn format_section(
  title: Str,
  headings: Str,
  body: [List<Text>],
  alignments: [unicode.Align],
) -> Text {
  var rows: List<List<Text>> = [headings.split(',').map(heading => copy heading)]
  for row in body { rows.push(row.map(cell => shorten(cell))) }
  "{title}\n{unicode.format_table(rows, alignments)}\n"
}

fn shorten(cell: Str) -> Text {
  if cell.size <= max_cell_bytes { cell } else { "{cell.first_bytes(max_cell_bytes)}..." }
}

fn query_rows(query: Query) -> List<List<Text>> {
  query.problems.map(problem => [
    "{query.message}",
    shorten(query.sender),
    shorten(query.subject),
    problem,
  ])
}

fn notice_cells(result: Result, bank_zone: Zone) -> List<Text> {
  notice = result.finding.notice
  arrival = format_arrival(notice.arrival, bank_zone)
  ["{result.message}", notice.item.reference, format_dollars(notice.item.cents), arrival]
}

// Returns a result's section and the cells that end its row.
fn place(result: Result, review: Review, bank_zone: Zone) -> (Section, List<Text>) {
  match result.outcome {
    :skipped => panic("a settled notice has no row")
    :matched(deposit, timing) => {
      section: Section = match timing {
        :on_time => :on_time
        :late => :late
        :unclear => :unclear
      }

      (section, ["{deposit.deadline.day}", result.finding.reason?.value else ""])
    }
    :duplicate(original) => (:duplicate, [name_original(result, review.results[original])])
    :unmatched(why) => (:unmatched, [explain(why, bank_zone)])
  }
}

// An earlier run may have called the original late, which an older notice puts in doubt.
fn name_original(duplicate: Result, original: Result) -> Text {
  is_older = duplicate.finding.notice.arrival.is_ahead_of(original.finding.notice.arrival)
  "message {original.message}{if is_older { ", but arrived before it" } else { "" }}"
}

fn explain(mismatch: Mismatch, bank_zone: Zone) -> Text {
  match mismatch {
    :no_deposit => "no deposit has this reference"
    :other_amount(deposit) => "the deposit is for {format_dollars(deposit.item.cents)}"
    :before_presentment(deposit) =>
      "the deposit was presented later, at {format_time(deposit.presented_at, bank_zone)}"
  }
}

fn format_arrival(arrival: Arrival, bank_zone: Zone) -> Text {
  latest = arrival.latest else return "unknown"
  if arrival.earliest == latest { return format_time(latest, bank_zone) }
  "by {format_time(latest, bank_zone)}"
}

fn format_time(time: Moment, bank_zone: Zone) -> Text { bank_zone.format("%F %T %Z", time) }
