// Splits a table's row into fields.

// A first row is searched for them in this order. `padding` is what may come before a field.
pub table Separator | byte: u8 | padding: AsciiSet {
  tab               | '\t'     | ascii_set(" ")
  semicolon         | ';'      | ascii_set(" \t")
  comma             | ','      | ascii_set(" \t")
  spaces            | ' '      | ascii_set(" \t")
}

// `text` is without the spaces and quotes around the field, but a quote inside is still doubled.
pub data Field { text: [u8], is_quoted: Bool }

pub fn Field.unescaped(self) -> List<u8> {
  if @is_quoted { @text.replace(`""`, `"`) } else { copy @text }
}

// The size of the quoted text that `rest` starts with, or none if its quote is never closed.
// Text with a doubled quote in it is measured as two quoted parts, side by side.
fn quoted_size(rest: [u8]) -> Int? {
  var size = 0
  while rest.get(size) == '"' { size += 2 + (try rest[size + 1..].find('"')) }

  size
}

// A quote that's in the middle of a word, as in 5", is plain text and hides nothing.
pub fn find_separator(first_row: [u8]) -> Separator {
  var outside_quotes = List<u8>(), at = 0
  while at < first_row.size {
    may_start_field = at == 0 or Separator.all.any(each => each.byte == first_row[at - 1])
    if may_start_field and quoted_size(first_row[at..]) is some(size) and size > 0 {
      at += size
    } else {
      outside_quotes.push(first_row[at])
      at += 1
    }
  }

  Separator.all.first_where(each => outside_quotes.has(each.byte)) else :spaces
}

// Returns none if a quote isn't closed.
pub fn split(row: [u8], separator: Separator) -> List<Field>? {
  // Only runs of spaces are trimmed. A tab at either end of a row has an empty field beyond it.
  var fields = List<Field>(), rest = if separator is :spaces { row.trim() } else { row }
  loop {
    rest = rest[rest.skip(0, separator.padding)..]
    quoted = try quoted_size(rest)
    end = quoted + rest[quoted..].find_or_end(separator.byte)
    text = rest[..end].trim_end()
    is_quoted = quoted > 0 and quoted == text.size
    fields.push(Field { text: if is_quoted { text[1..quoted - 1] } else { text }, is_quoted })
    if end == rest.size { return fields }
    rest = rest[end + 1..]
  }
}
