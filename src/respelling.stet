// Rewrites a game file for `json.decode_strict`, without changing what it means. The decoder's
// messages give lines and columns in the result, so the layout is kept, and whatever is respelled
// is padded to its old width.
import json
import scan
import ./dispatch { Price }

// Takes valid JSON, and makes two changes in one pass:
// - A name loses the escapes that would spoil a message about it.
// - An amount in quotes, in one of `amount_fields`, becomes a number. It may be spelled as in a
//   bid, which the decoder doesn't allow.
pub fn respelled(file: Str, amount_fields: [Text]) -> Text {
  var input = scan.new(file), output = "", field = ""
  loop {
    between = input.eat_until('"')
    output.add(between)
    if input.is_at_end() { return output }

    written = eat_string(edit input)
    text = json.unquote(written) else panic("the syntax has been checked")
    if input.rest.trim_start().starts_with(":") {
      add_name(edit output, written, text)
      field = text
    } else if between.trim() == ":" and amount_fields.has(field) {
      add_amount(edit output, written, text)
    } else {
      output.add(written)
    }
  }
}

fn add_name(edit output: Text, written: Str, name: Str) {
  if not written.has('\\') { return output.add(written) }
  output.add(plain_name(name).pad_end(written.size))
}

// Text that isn't an amount is left for the decoder to refuse.
fn add_amount(edit output: Text, written: Str, spelling: Str) {
  amount = Price.read(spelling) else return output.add(written)
  output.add(short_number(amount).pad_end(written.size))
}

// Consumes a JSON string, and returns it with its quotes.
fn eat_string(edit input: scan.Scanner) -> Text {
  start = input.offset()
  _ = input.next()
  while input.next() is some(char) and char != '"' {
    if char == '\\' { _ = input.next() }
  }

  input.text_since(start)
}

// The decoder shows a name's escapes as they're written, so this drops those that aren't needed. It
// also takes \" for a name's opening quote, so that becomes \u0022. Such a name grows, but it's
// never allowed, so nothing after it is reported.
fn plain_name(name: Str) -> Text {
  quoted = json.quote(name)
  inside = quoted[1..quoted.size - 1].replace(`\"`, `\u0022`)
  "\"{inside}\""
}

// Returns a JSON number such as 25e-1, which is never wider than any spelling of it in quotes.
fn short_number(amount: Price) -> Text {
  if amount == 0 { return "0" }

  var digits = amount.units, exponent = -2
  while digits % 10 == 0 {
    digits /= 10
    exponent += 1
  }

  "{digits}e{exponent}"
}
