test "each kind of event is read" {
  expect parse("0 frame camp") == :event(0, :frame("camp"))
  expect parse("12 start AI") == :event(12, :start("AI"))
  expect parse("30 end AI") == :event(30, :end("AI"))
  expect parse("1799000000000000 drawn") == :event(1_799_000_000_000_000, :drawn)
}

test "a name is the rest of its line, without the blanks around it" {
  expect parse("  12\t  start   Draw the café  \r") == :event(12, :start("Draw the café"))
}

test "blank lines and comments say nothing" {
  expect parse(each("", " \t", "# build 412", "  #")) == :comment
}

test "a time is a whole number that isn't negative or absurd" {
  time = each("", "-1", "+1", "1.5", "soon", "72057594037927937", "99999999999999999999")
  expect parse("{time} drawn") == :unreadable
}

test "anything else is unreadable" {
  expect parse(each("5", "5 start", "5 end ", "5 frame", "5 drawn twice", "5 stop AI"))
    == :unreadable
  expect parse(concat(["5 start ", [0xff]])) == :unreadable
}

test "any bytes can follow a time" (bytes: List<u8>) {
  expect parse(concat(["5 ", bytes])) is :event(5, _) | :unreadable
}
