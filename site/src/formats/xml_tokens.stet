// Splits XML into tags and text, which is as much of it as a test report needs.
import scan { Scanner }

const name_enders = ascii_set(" \t\r\n/>=")

pub data Tag { name: Str, attributes: Map<Text, Text>, offset: Size }

pub fn Tag.get(self, attribute: Str) -> Str { @attributes.get(attribute) else "" }

// A tag that closes itself is an `open` and then a `close`. Text outside all the tags is `stray`.
pub type Token = open(Tag) | close(Str) | text(Text) | stray(text: Str, offset: Size)

// Fails unless every tag is closed, so that a report which was cut short isn't taken for whole.
pub fn tokens_of(source: Str) -> List<Token> fails scan.ParseError {
  var input = scan.new(source), tokens = List<Token>(), unclosed = List<Str>()
  while not input.is_at_end() {
    if input.eat("<![CDATA[") {
      offset = input.offset()
      text = eat_through(edit input, "]]>")
      tokens.push(if unclosed.is_empty() { :stray(text, offset) } else { :text(text) })
    } else if input.eat("<!--") {
      _ = eat_through(edit input, "-->")
    } else if input.eat("<?") or input.eat("<!") {
      _ = eat_through(edit input, ">")
    } else if input.eat("</") {
      name = eat_through(edit input, ">").trim()
      if unclosed.pop() != name {
        fail input.error("</{name}> doesn't match the tag that's open")
      }

      tokens.push(:close(name))
    } else if input.eat("<") {
      tag = eat_tag(edit input)
      name = tag.name
      tokens.push(:open(tag))
      if input.eat("/") { tokens.push(:close(name)) } else { unclosed.push(name) }
      input.expect_token(">")
    } else if unclosed.is_empty() {
      offset = input.offset()
      text = input.eat_until('<')
      if not text.is_blank() { tokens.push(:stray(text, offset)) }
    } else {
      tokens.push(:text(unescape(input.eat_until('<'))))
    }
  }

  if unclosed.last() is some(name) { fail input.error("the report ends before </{name}>") }
  tokens
}

fn eat_through(edit input: Scanner, end: Str) -> Str {
  text = input.eat_until_text(end)
  if not input.eat(end) { fail input.error("the report ends before {end}") }
  text
}

fn eat_tag(edit input: Scanner) -> Tag {
  offset = input.offset()
  name = input.eat_until_one_of(name_enders)
  var attributes = Map<Text, Text>()
  while input.skip_to_token() is some(next) and next is not '/' | '>' {
    attribute = input.eat_until_one_of(name_enders)
    input.expect_token("=")
    quote = if input.skip_to_token() == '\'' { "'" } else { "\"" }
    input.expect_token(quote)
    attributes[attribute] = unescape(eat_through(edit input, quote))
  }

  Tag { name, attributes, offset }
}

fn unescape(text: Str) -> Text {
  parts = text.split('&').list()
  var plain = Text(parts[0])
  for part in parts[1..] {
    if part.cut(';') is (name, some(rest)) and entity(name) is some(char) {
      plain.add("{char}{rest}")
    } else {
      plain.add("&{part}")
    }
  }

  plain
}

fn entity(name: Str) -> Char? {
  if name.strip_prefix("#x") is some(hex) { return Char.of(try hex.parse_digits(16)) }
  if name.strip_prefix("#") is some(decimal) { return Char.of(try decimal.parse_digits(10)) }
  match name {
    "lt" => '<'
    "gt" => '>'
    "amp" => '&'
    "quot" => '"'
    "apos" => '\''
    else => none
  }
}

expect unescape("a &lt; b&#10;&#xe9; &amp;amp; R&D") == "a < b\né &amp; R&D"
expect tokens_of("<a><b></a>") fails scan.ParseError { .. }
