test has_error {
  `{"a": [1, {"b": null}]}`   => false
  `{"a": 1, "a": 2}`          => false
  `{"a": [{"b": 1, "b": 2}]}` => false
  "3"                         => false
  ""                          => true
  " "                         => true
  `{"a": [1, {"b": null}]`    => true
  `{"a": [1, {"b": nul}]}`    => true
  `{"a": [1, {"b": "\x"}]}`   => true
  `{"a": 1} 2`                => true
}

test "syntax is checked at any depth" {
  depth = each(1, 2, 100, 101, 20_000)
  (opening, closing) = ("[".repeat(depth), "]".repeat(depth))
  expect not has_error("{opening}1{closing}")
  expect has_error("{opening}1,{closing}")
  expect has_error([opening.bytes, [u8('"'), 0xff, '"'], closing.bytes].join(""))
}
