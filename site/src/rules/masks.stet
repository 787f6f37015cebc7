// Hides the details of a message that change from run to run, so that two messages can be compared.
import ./details

// Masks are tried in this order. The last two start out off, since "got 404" and "got 500" are
// usually different errors.
pub table Mask | label: Str                   | word: Str   | sample: Str            | is_usual: Bool {
  timestamps   | "Dates and times"            | "time"      | "2027-01-08T09:15:02Z" | true
  ids          | "Ids and hashes"             | "id"        | "req_7f3a91c2, #48213" | true
  addresses    | "IP addresses, random ports" | "address"   | "10.0.4.17:49152"      | true
  durations    | "Durations"                  | "duration"  | "5012 ms, 1.5s"        | true
  temp_paths   | "Temporary paths"            | "temp path" | "/tmp/run-81/out.pdf"  | true
  line_numbers | "Line numbers"               | "line"      | "cart.ts:88:14"        | true
  numbers      | "All other numbers"          | "number"    | "404, 19.99"           | false
  quotes       | "Quoted text"                | "text"      | "'SAVE10'"             | false
}

pub const usual: List<Mask> = Mask.all.filter(mask => mask.is_usual)

// A stretch of a message as it was written, and the mask that hides it, if any does.
pub data Piece { text: Text, mask: Mask? = none }

pub fn pieces_of(message: Str, masks: [Mask]) -> List<Piece> {
  claim result.is_empty() == message.is_empty()
  claim every piece in result { piece.mask is not none or not piece.text.is_empty() }

  var pieces = List<Piece>(), done = 0, at = 0
  while at < message.size {
    (mask, end) = detail_at(message, at, masks) else {
      at += 1
      continue
    }

    if done < at { pieces.push(Piece { text: message[done..at] }) }
    pieces.push(Piece { text: message[at..end], mask })
    (done, at) = (end, end)
  }

  if done < message.size { pieces.push(Piece { text: message[done..] }) }
  pieces
}

// Returns the message with a word such as ‹time› in place of each detail.
pub fn masked(message: Str, masks: [Mask]) -> Text {
  claim result.is_empty() == message.is_empty()

  pieces_of(message, masks)
    .map(piece => if piece.mask is some(mask) { "‹{mask.word}›" } else { piece.text })
    .join("")
}

fn detail_at(text: [u8], at: Int, masks: [Mask]) -> (Mask, Int)? {
  if details.is_in_word(text, at - 1) { return none }
  for mask in Mask.all {
    if masks.has(mask) and end_of(mask, text, at) is some(end) { return (mask, end) }
  }

  none
}

fn end_of(mask: Mask, text: [u8], at: Int) -> Int? {
  end = try match mask {
    :timestamps => details.timestamp(text, at)
    :ids => details.id(text, at)
    :addresses => details.address(text, at)
    :durations => details.duration(text, at)
    :temp_paths => details.temp_path(text, at)
    :line_numbers => details.line_number(text, at)
    :numbers => details.number(text, at)
    :quotes => details.quotation(text, at)
  }

  if details.is_in_word(text, end) { none } else { end }
}
