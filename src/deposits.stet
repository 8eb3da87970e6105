// Reads the file of the week's deposits.
import zone
import ./calendar { Calendar, Deadline }
import ./csv_rows { Rows }
import ./item { Cents, Item, Reference }

pub data Deposit { item: Item, presented_at: Moment, deadline: Deadline }

pub type Deposits {
  pub readonly calendar: Calendar,
  pub readonly by_reference: Map<Reference, Deposit> = Map(),
}
  // Each deposit is filed under its own reference, and has the calendar's deadline for its own time
  // of presentment.
  claim every reference, deposit in @by_reference { deposit.item.reference == reference }
  claim every _, deposit in @by_reference {
    @calendar.is_deadline(deposit.presented_at, deposit.deadline)
  }

fn Deposits.add(edit self, item: Item, presented_at: Moment) {
  // A deposit is filed as it was given, and never takes another's place.
  claim if succeeds {
    @by_reference.get(item.reference) is some(deposit)
      and deposit.item == item
      and deposit.presented_at == presented_at
  }

  claim every reference, deposit in old @by_reference { @by_reference.get(reference) == deposit }

  deadline = @calendar.deadline(presented_at) else fail Fault.no_deadline
  if @by_reference.has(item.reference) { fail Fault.repeated_reference }
  @by_reference[item.reference] = Deposit { item, presented_at, deadline }
}

pub table Fault      | message: LogLine {
  missing_column     | "expected the columns reference, amount_cents and presented_at"
  no_reference       | "the reference is empty"
  repeated_reference | "an earlier deposit has the same reference"
  bad_amount         | "amount_cents has to be a whole number of cents above zero"
  bad_time           | "presented_at has to be a time such as 2027-01-04T14:30:00-05:00"
  no_deadline        | "the deadline would be after the year 9999"
}

pub data BadDeposit { line: Int, fault: Fault }

BadDeposit is Shown {
  fn text(self) -> LogLine { "line {@line}: {@fault.message}" }
}

const columns: [Str; 3] = ["reference", "amount_cents", "presented_at"]

pub fn parse(text: Str, calendar: Calendar) -> Deposits {
  claim if succeeds { identical(result.calendar, calendar) }

  var rows = csv_rows.open(text, columns) else fail BadDeposit { line: 1, fault: :missing_column }
  var deposits = Deposits { calendar }
  while rows.next() {
    {
      (item, presented_at) = parse_row(rows, calendar.zone)
      deposits.add(item, presented_at)
    } catch fault {
      fail BadDeposit { line: rows.line(), fault }
    }
  }

  deposits
}

// Returns the item and its time of presentment.
fn parse_row(row: Rows, bank_zone: zone.Zone) -> (Item, Moment) {
  reference = item.parse_reference(row.cell("reference")) else fail Fault.no_reference
  number = row.cell("amount_cents").trim().to_int() else fail Fault.bad_amount
  cents = Cents.of(number) else fail Fault.bad_amount
  presented_at = parse_time(row.cell("presented_at").trim(), bank_zone) else fail Fault.bad_time
  (Item { reference, cents }, presented_at)
}

// A time without an offset is on the bank's clocks. Around a clock change, the choices here keep it
// on the date that was written.
fn parse_time(text: Str, bank_zone: zone.Zone) -> Moment? {
  match (try zone.parse_iso8601(text)).moment_in(bank_zone) {
    :unique(moment) | :ambiguous(moment, _) | :skipped(_, moment) => moment
  }
}
