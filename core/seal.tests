expect seal("123456789") == "9 3421780262 123456789"

test "a sealed text opens as it was" (content: Text) { expect unseal(seal(content)) == content }

test "a sealed text doesn't open with anything cut or added" (content: Text, extra: Char) {
  sealed = seal(content)
  for at in 0..=sealed.size {
    before = sealed.slice(0, at) else continue
    after = sealed[at..]
    expect after.is_empty() or unseal(before) is none
    expect unseal("{before}{extra}{after}") is none
  }
}

test "a number that's spelled another way is damage" {
  expect unseal(each("09 3421780262 123456789", "+9 3421780262 123456789")) is none
  expect unseal("9 03421780262 123456789") is none
}
