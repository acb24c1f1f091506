import ./samples { invisible_chars }

test "just the white space, the controls and the default ignorables are invisible" {
  chars = List.filled_by(0x110000, code => Char.of(u32(code))).filter_map(c => c)
  expect Set.of(chars.filter(c => is_invisible(c))) == Set.of(invisible_chars())
}

test "a text may only hide a plain space, and only inside it" {
  for c in invisible_chars() {
    expect hides_nothing("Ä{c}1") == (c == ' ')
    expect not hides_nothing("{c}") and not hides_nothing("{c}A") and not hides_nothing("A{c}")
  }
}

test "one character that can be seen is enough, and no number of others is" {
  for c in invisible_chars() {
    expect shows_something("{c}é{c}") and not shows_something("{c} {c}")
  }
}
