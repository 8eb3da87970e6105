// Reads the list of correspondent banks, and finds which of them an address belongs to.
import unicode
import ./csv_rows

pub type Name = Text where not it.is_empty()

pub type Correspondents {
  pub readonly names: Set<Name> = Set(),  // in the order in which the list first has them
  // by the number of a message that the clerk vouches for
  pub readonly credits: Map<Int, Name> = Map(),
  by_address: Map<Text, Name> = Map(),  // in lower case, and a domain starts with its @
}
  claim every _, name in @by_address { @names.has(name) }
  claim every _, name in @credits { @names.has(name) }

pub table Fault    | message: LogLine {
  missing_column   | "expected the columns name and address"
  no_name          | "the name is empty"
  bad_address      | "expected an address such as ops@harbor.example or @harbor.example"
  repeated_address | "an earlier row has the same address"
}

pub data BadCorrespondent { line: Int, fault: Fault }

BadCorrespondent is Shown {
  fn text(self) -> LogLine { "line {@line}: {@fault.message}" }
}

pub fn parse(text: Str) -> Correspondents {
  var rows = csv_rows.open(text, ["name", "address"])
    else fail BadCorrespondent { line: 1, fault: :missing_column }
  var list = Correspondents {}
  while rows.next() {
    list.add(unicode.trim(rows.cell("name")), unicode.trim(rows.cell("address"))) catch fault {
      fail BadCorrespondent { line: rows.line(), fault }
    }
  }

  list
}

fn Correspondents.add(edit self, written_name: Text, written_address: Str) {
  name = Name.of(written_name) else fail Fault.no_name
  address = written_address.lower_ascii()
  if address.count("@") != 1 or address.ends_with("@") { fail Fault.bad_address }
  if @by_address.has(address) { fail Fault.repeated_address }

  @names.add(name)
  @by_address[address] = name
}

// A whole address beats a domain.
pub fn Correspondents.find(self, sender: Str) -> Name? {
  claim if result is some(name) { @names.has(name) }

  address = sender.lower_ascii()
  @by_address.get(address) else @by_address.get(address[try address.find_last('@')..])
}

pub data NoSuchName { name: Text }

NoSuchName is Shown {
  fn text(self) -> Text { "the list has no correspondent named \"{@name}\"" }
}

// Finds the correspondent that the clerk names on the command line.
pub fn Correspondents.named(self, written: Str) -> Name {
  claim if succeeds { @names.has(result) and result == unicode.trim(written) }

  name = unicode.trim(written)
  if name.is_empty() or not @names.has(name) { fail NoSuchName { name } }
  name
}

pub type BadCredit = malformed | no_such_name(NoSuchName) | other_name(message: Int, Name)

BadCredit is Shown {
  fn text(self) -> Text {
    match self {
      :malformed => "expected a message's number and a name, such as 4=Harbor Bank"
      :no_such_name(error) => "{error}"
      :other_name(message, name) => "message {message} is already credited to {name}"
    }
  }
}

// Takes the clerk's word, written as N=NAME, for who sent a message.
pub fn Correspondents.credit(edit self, written: Str) {
  // A credit is never replaced by another.
  claim every message, name in old @credits { @credits.get(message) == name }

  (number, some(rest)) = written.cut('=') else fail BadCredit.malformed
  message = number.trim().to_int() else fail BadCredit.malformed
  name = @named(rest) catch error { fail BadCredit.no_such_name(error) }
  if @credits.get(message) is some(other) and other != name {
    fail BadCredit.other_name(message, other)
  }

  @credits[message] = name
}
