import ./issued { first_design, issue }
import ./layout { cell, span }

test "a link has the form that README.md gives" {
  ground = List.filled(4, `"........########"`) + List.filled(14, `"................"`)
  text = `{"title":"General Arrangement","notes":[],"layout":{"ground":[`
    + ground.join(",")
    + `],"ships":[{"column":4,"height":0}],"basins":[{"first":4,"last":8,"height":8}],`
    + `"harbor":{"first":13,"last":15,"height":4}},"method":"@A>>>>>>>>>"}`
  expect code_of(issue(first_design())) == codec.base64_url(text)
  expect sheet_in(codec.base64_url(text))?.design == first_design()
  expect sheet_in(codec.base64_url(text.replace("General Arrangement", "")))?.design.title
    == "Untitled"

  for (part, spoiled) in [
    (`"height":8`, `"height":18`),
    (`"height":8`, `"height":8.5`),
    (`"first":4`, `"first":9`),
    (`"last":15`, `"last":17`),
    (`...."]`, `...x"]`),
    (`...."]`, `..."]`),
    (`...."]`, `....","................"]`),
    (`"harbor"`, `"haven"`),
  ] {
    expect sheet_in(codec.base64_url(text.replace(part, spoiled))) is none
  }
}

test "a link keeps any words, and things that overlap" (title: Text, note: Text) {
  var design = Design {
    ..first_design(),
    title: title.first_bytes(30),
    notes: [note.first_bytes(120)],
  }

  design.layout.ships += List.filled(2, cell(14, 4))
  design.layout.basins += List.filled(2, span(13, 15, 4))
  sheet = issue(design.tidied())
  expect sheet_in(code_of(sheet)) == sheet
}

test "a link is refused wherever it's cut off" {
  code = code_of(issue(first_design()))
  for size in 0..code.size { expect sheet_in(code[..size]) is none }
}

test "no damage to a link makes its check panic" (damage: List<(u16, u8)>) {
  var bytes = json.encode(first_design()).into_bytes()
  for (at, byte) in damage {
    bytes[Int(at) % bytes.size] = byte
    _ = sheet_in(codec.base64_url(bytes))
  }
}
