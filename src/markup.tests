test "both ways pass over an item's label, and no other word" {
  label = each("a.", "iv)", "[x]", "1. b)")
  expect field_name("{label} topic: a") == "topic"
  expect first_word(visible_text("{label} topic: a")).0 == "topic"
  expect field_name("no. topic: a") == "notopic"
  expect first_word(visible_text("no. topic: a")).0 == "no"
}

test "a field's name is joined up across a tag, while visible text has a gap there" {
  expect field_name("<b>r</b>eplaces: 1") == "replaces"
  expect visible_text("<b>r</b>eplaces: 1") == " r eplaces: 1"
}

test "any < begins a tag in a field's name, while visible text keeps one that doesn't" {
  expect field_name("replaces < 3 servers >: yes") == "replaces"
  expect visible_text("replaces < 3 servers >: yes") == "replaces < 3 servers >: yes"
}
