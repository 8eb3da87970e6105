// Reads the list of correspondent banks, and finds which of them an address belongs to.
import csv
import unicode

pub type Name = Text where not it.is_empty()

pub type Correspondents {
  pub readonly names: Set<Name> = Set(),  // in the order in which the list first has them
  by_address: Map<Text, Name> = Map(),    // in lower case, and a domain starts with its @
}
  claim every _, name in @by_address { @names.has(name) }

pub table Fault    | message: LogLine {
  missing_column   | "expected the columns name and address"
  no_name          | "the name is empty"
  bad_address      | "expected an address such as ops@harbor.example or @harbor.example"
  repeated_address | "an earlier row has the same address"
}

pub data BadCorrespondent { line: Int, fault: Fault }

BadCorrespondent is Shown {
  fn text(self) -> LogLine { "line {@line}: {@fault.message}" }
}

pub fn parse(text: Str) -> Correspondents {
  var reader = csv.named_reader(text, ',')
  reader.rename_columns(name => name.trim().lower_ascii())
  if not (reader.names.has("name") and reader.names.has("address")) {
    fail BadCorrespondent { line: 1, fault: :missing_column }
  }

  var list = Correspondents {}
  while reader.next() {
    // A spreadsheet may leave rows of bare commas at the end.
    if reader.row.all(cell => cell.is_blank()) { continue }

    list.add(cell(reader, "name"), cell(reader, "address")) catch fault {
      fail BadCorrespondent { line: reader.line, fault }
    }
  }

  list
}

fn cell(row: csv.Reader, column: Str) -> Text {
  unicode.trim(row.get(column) else panic("the header was checked"))
}

fn Correspondents.add(edit self, written_name: Text, written_address: Str) {
  name = Name.of(written_name) else fail Fault.no_name
  address = written_address.lower_ascii()
  if address.count("@") != 1 or address.ends_with("@") { fail Fault.bad_address }
  if @by_address.has(address) { fail Fault.repeated_address }

  @names.add(name)
  @by_address[address] = name
}

// A whole address beats a domain.
pub fn Correspondents.find(self, sender: Str) -> Name? {
  claim if result is some(name) { @names.has(name) }

  address = sender.lower_ascii()
  @by_address.get(address) else @by_address.get(address[try address.find_last('@')..])
}
