// Which names are the same unit.
import ./fleet { find_unit }
import ./helpers { Space, date, outages_header, requests_header, units_header, units_mistake }
import ./input { read_requests, read_units, with_outages }

test "a unit that's pasted in again with a no-break space isn't counted twice" {
  expect units_mistake("Koradi 8,660,400,90,6,4\nKoradi\u{a0}8,660,400,90,6,4")
    == "line 3: Koradi\u{a0}8 is listed twice"
}

table Unseen     | typed: Str {
  nothing        | ""
  zero_width     | "\u{200b}"
  joiner         | "\u{200d}"
  direction_mark | "\u{200e}"
  soft_hyphen    | "\u{ad}"
  order_mark     | "\u{feff}"
  null           | "\u{0}"
  separator      | "\u{1f}"
  delete         | "\u{7f}"
  command        | "\u{9d}"
  annotation     | "\u{fff9}"
}

// Types a name again with other spaces, and with `unseen` before one of its characters or at its
// end.
fn retyped(name: Str, space: Space, unseen: Unseen, position: Int) -> Text {
  var pieces = name.char_list().map(c => if c == ' ' { Text(space.typed) } else { "{c}" })
  pieces.insert(position % (pieces.size + 1), unseen.typed)
  pieces.join("")
}

test "names that read the same are one unit everywhere, and others stay apart" (
  space: Space,
  unseen: Unseen,
  position: u8,
) {
  names = ["Koradi 1", "Koradi 11", "Koradi 1 1", "कोटा 1", "कटा 1"]
  rows = names.map(name => "{name},10,5,90,6,4\n").join("")
  units = read_units(units_header + rows)
  for at, name in names {
    again = retyped(name, space, unseen, position)
    expect units_mistake("{rows}{again},10,5,90,6,4") == "line 7: {again} is listed twice"
    expect find_unit(units, again) == at
    expect read_requests(units, "{requests_header}{again},1,,")[0].at == at
    planned = with_outages(units, "{outages_header}{again},2027-03-01,2027-03-01")
    expect fleet.names_out_on(planned, date("2027-03-01")) == [name]
  }

  expect units_mistake("{retyped(" ", space, unseen, position)},10,5,90,6,4")
    == "line 2: the unit has no name"
}

type Look = gap | nothing | mark

// This goes by Unicode's categories, apart from the few characters that aren't what theirs
// suggests.
fn look_of(c: Char) -> Look {
  match c {
    // A braille cell with no dots, and a musical note with no head.
    '\u{2800}' | '\u{1d159}' => :gap

    // What's left in a document's text where it had a picture.
    '\u{fffc}' => :nothing

    // These format characters are signs that are drawn around a number or a word.
    '\u{600}'..='\u{605}' | '\u{6dd}' | '\u{70f}' | '\u{890}' | '\u{891}' | '\u{8e2}' => :mark
    '\u{110bd}' | '\u{110cd}' => :mark
    _ if c.is_space() => :gap
    _ if unicode.category(c) is :control | :format or unicode.is_default_ignorable(c) => :nothing
    else => :mark
  }
}

test "in all of Unicode, just the characters that can be seen make another unit" {
  set_time_limit(120s)
  units = read_units(units_header + "A 1,10,5,90,6,4\nA1,10,5,90,6,4\n")
  var wrong = List<Text>()
  for code in 0..=0x10ffff {
    c = Char.of(u32(code)) else continue
    expected: Int? = match look_of(c) {
      :gap => 0
      :nothing => 1
      :mark => none
    }

    if find_unit(units, "A{c}1") != expected { wrong.push(code.hex(4)) }
  }

  expect wrong.join(" ") == ""
}
