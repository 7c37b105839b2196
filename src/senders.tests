fn allows(setting: Str, email: Str) -> Bool { (parse(setting) else panic("it's valid")).has(email) }

test "an address is listed by itself or by its domain, in any case" {
  email = each(
    "ann@example.com",
    "ANN@example.COM",
    "kim@office.example",
    "Kim@OFFICE.example",
    "zoë@MÜLLER.example",
  )
  expect allows(" Ann@Example.com ,\t@Office.example,ZOË@müller.example", email)
}

test "an address that only looks like a listed one isn't" {
  email = each(
    "eve@example.com",
    "joann@example.com",
    "ann+eve@example.com",
    "ann@example.com.evil.example",
    "kim@mail.office.example",
    "kim@notoffice.example",
    "kim@office.example.com",
    "office.example@evil.example",
    "kim@offİce.example",
    "\u{212a}im@example.com",
  )

  expect not allows("ann@example.com, kim@example.com, @office.example", email)
}

// Some relays would pass these on to evil.example, so no route takes them.
expect Email.of(
  each(
    "eve%evil.example@office.example",
    "evil.example!eve@office.example",
    `"eve@evil.example"@office.example`,
    "é%evil.example@office.example",
  )
) is none

test "a list with an empty or malformed item is refused" {
  item = each(
    "",
    " ",
    "@",
    "ann",
    "ann@",
    "office.example",
    "@office",
    "@@office.example",
    "@.office.example",
    "@*.office.example",
    "@office..example",
    "@ office.example",
    "a@example.com b@example.com",
    "a@example.com;b@example.com",
    "Ann <ann@example.com>",
  )
  expect parse(each("{item}", "{item},ann@example.com", "ann@example.com,{item}")) is none
}
