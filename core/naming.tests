const dashed = NameStyle { joiner: "-", ignores_case: true, reserved: ["DIGIT"] }

test adapted {
  "json value", dashed                          => "json-value"
  "__IPv4.address", dashed                      => "IPv4-address"
  "número", dashed                              => "numero"
  "a数", dashed                                 => "a-u6570"
  "2d", dashed                                  => "rule-2d"
  "", dashed                                    => "rule"
  "*)\n", dashed                                => "rule"
  "caféMenu", NameStyle { letter_case: :lower } => "cafe_menu"
  "hexDigit", NameStyle { letter_case: :upper } => "HEX_DIGIT"
  "my URL-path", NameStyle { joiner: "", letter_case: :capitalized } => "MyURLPath"
}

test "a name that the notation allows is kept, even if another rule wants it first" {
  expect assign(["a b", "a_b", "a-b", "a-b-2"], [], dashed) == ["a-b-3", "a-b-4", "a-b", "a-b-2"]
}

test "names that differ only in case are told apart only where case is ignored" {
  expect assign(["item", "Item"], [], dashed) == ["item", "Item-2"]
  expect assign(["item", "Item"], [], NameStyle {}) == ["item", "Item"]
}

test "spaces don't tell names apart" {
  expect assign(["a b", "ab"], [], NameStyle { joiner: " " }) == ["a b", "ab 2"]
}

test "a reserved name is avoided" { expect assign(["digit"], [], dashed) == ["digit-2"] }

test "a helper gives way to the author" {
  names = assign(["X-List", "x list 2"], ["x list", "x list", "y list"], dashed)
  expect names == ["X-List", "x-list-2", "x-list-3", "x-list-4", "y-list"]
}

test "any text becomes a name that ABNF allows" (authors: List<Text>, helpers: List<Text>) {
  names = assign(authors, helpers, dashed)
  expect Set.of(names.map(name => name.lower_ascii())).size == authors.size + helpers.size
  for name in names {
    expect name[0].is_letter() and name.bytes.all(b => b.is_letter() or b.is_digit() or b == '-')
  }
}
