import csv

fn parse_rows(rows: Str) -> Correspondents { parse("name,address\n{rows}") }

test "columns are found by name, and names keep the order in which they first come" {
  list = parse(
    "\u{feff}Address,phone, NAME \r\n@b.example,1,\"Lee, Ann\"\r\n @a.example ,2, Acme\u{a0}\r\n"
      + "x@c.example,3,\"Lee, Ann\"\r\ny@c.example,4,ACME\r\n,,\r\n"
  )
  expect list.names.keys() == ["Lee, Ann", "Acme", "ACME"]
  expect list.find("ops@a.example") == "Acme" and list.find("x@c.example") == "Lee, Ann"
  expect parse_rows("").names.is_empty()
}

test "a whole address beats a domain, in any order and any ASCII case" {
  (domain, whole) = ("Harbor,@Harbor.example\n", "Coast,COAST@harbor.example\n")
  list = parse_rows(each(domain + whole, whole + domain))
  expect list.find("coast@HARBOR.example") == "Coast"
  expect list.find(each("OPS@harbor.Example", "east.coast@harbor.example")) == "Harbor"
}

test "an address that only looks like a listed one isn't" {
  list = parse_rows("Harbor,@harbor.example\nFirst,notices@first.example\nBank,@bank.example\n")
  address = each(
    "ops@east.harbor.example",
    "ops@myharbor.example",
    "ops@harbor.example.net",
    "\"ops@harbor.example\"@other.example",
    "harbor.example",
    "desk@first.example",
    "my-notices@first.example",
    "ops@ban\u{212a}.example",
    "ops@",
    "",
  )
  expect list.find(address) is none
}

test "an address needs exactly one @, with something after it" {
  address = each("", "harbor.example", "ops@", "@", "ops@ ", "a@b@c.example", "@@b.example")
  expect parse_rows("A,@a.example\nB,{address}\n") fails BadCorrespondent {
    line: 3,
    fault: :bad_address,
  }
}

test "an address is given once, even for the same name" {
  row = "{each("A", "B")},{each("OPS@a.example", "@A.example")}"
  expect parse_rows("A,ops@a.example\nA,@a.example\n\n{row}\n") fails BadCorrespondent {
    line: 5,
    fault: :repeated_address,
  }
}

test "other faults are refused with their line" {
  expect parse(each("name,email\n", "address\n", "")) fails BadCorrespondent {
    line: 1,
    fault: :missing_column,
  }

  expect parse_rows(" ,@a.example\n") fails BadCorrespondent { line: 2, fault: :no_name }
  expect parse_rows("Lee, Ann,@a.example\n") fails csv.ParseError { line: 2, .. }
}

test "a message is credited to one name in the list" {
  var list = parse_rows("Harbor Bank,@harbor.example\nA=B,@a.example\n")
  for written in ["4=Harbor Bank", "5=A=B", "04 = Harbor Bank"] { list.credit(written) }
  expect list.credit(each("4", "Harbor Bank", "=A=B", "four=A=B", "")) fails :malformed
  expect list.credit(each("6=", "6=harbor bank", "6=@a.example")) fails :no_such_name(_)
  expect list.credit("4=A=B") fails :other_name(4, "Harbor Bank")
  expect list.credits.map((message, name) => "{message} {name}") == ["4 Harbor Bank", "5 A=B"]
}
