const wanted: List<Column> = [:device, :port, :notes]

// Each row as its number and its cells, and then each error.
fn read(file: [u8]) -> List<Text> {
  var errors = Errors()
  rows = read_rows(file, wanted, edit errors)
  rows.map(row => "{row.number}: {wanted.map(column => row.cell(column)).join("|")}")
    + errors.found.map(error => "{error.row}! {error.reason}")
}

test "columns are found by heading, in any order or capitals, and others are ignored" {
  expect read("Asset tag, PORT ,device,Asset tag\r\nA17,104, CT 1 ,x,y\r\nA18\r\n,11112\r\n")
    == ["2: CT 1|104|", "4: |11112|"]
}

test "either separator is read, whatever the cells hold and however the lines end" {
  (mark, end) = (each("", "\u{feff}"), each("\n", "\r\n", "\r"))
  expect read("{mark}\"Device\";Make, model, year, room;Port{end}CT, new;a,b,c,d;104{end}")
    == ["2: CT, new|104|"]
  expect read("{mark}Device,Port,a;b;c;d{end}CT; new,104,a;b;c;d") == ["2: CT; new|104|"]
}

test "rows are numbered as a spreadsheet does, which counts empty rows and not a cell's lines" {
  expect read("\n,,\nDevice,Port,Notes\nA,1,\"one\ntwo, \"\"three\"\"\"\n\n , ,\nB,2,21\" screen\n")
    == ["4: A|1|one\ntwo, \"three\"", "7: B|2|21\" screen"]
}

test "a file that isn't UTF-8 is read as Windows-1252" {
  letters: List<u8> = [0x80, 0x8a, 0x92, 0x96, 0x9f, 0xe9, 0xff]
  expect read(concat(["Device,Port\n", letters, ",1"])) == ["2: €Š’–Ÿéÿ|1|"]
  expect read("Device,Port\n€Š’–Ÿéÿ,1") == ["2: €Š’–Ÿéÿ|1|"]
}

test "a column that's missing or doubled is an error at the headings, unless it may be left out" {
  expect read("\nDevice,device\n")
    == ["2! There’s more than one Device column.", "2! There’s no Port column."]
  expect read("") == ["1! There’s no Device column.", "1! There’s no Port column."]
}

test "a quote that isn't closed is an error at its row" {
  expect read("Device,Port\n\"A\nB\",1\n\n\"C,2\nD,3\n")
    == ["2: A\nB|1|", "4! This row and any below it can’t be read, because a quote isn't closed."]
}

test "the marks that a download adds for a spreadsheet are taken off, and no others" {
  expect read("Device,Port,Notes\n'007,1,'=A1\n'Twas,2,O'Neill")
    == ["2: 007|1|=A1", "3: 'Twas|2|O'Neill"]
}
