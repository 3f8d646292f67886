test "a key is 12 lower-case letters or digits, any of which can come anywhere, and is new" {
  texts = List.filled_by(2000, _ => draw().text)
  expect texts.all(text => text.size == 12 and text.bytes.all(b => b is 'a'..='z' | '0'..='9'))
  for at in 0..12 { expect Set.of(texts.map(text => text[at])).size == 36 }
  expect Set.of(texts).size == texts.size
}
