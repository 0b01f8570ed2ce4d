test find_separator {
  "a,b;c\td e"    => :tab
  "a,b;c d"       => :semicolon
  "a b,c"         => :comma
  "a  b"          => :spaces
  "a"             => :spaces
  "a,b\t"         => :tab
  "\"a\tb\";c"    => :semicolon
  `a,"b;c"`       => :comma
  `a, "b"";c"`    => :comma
  `t "CH2, mV"`   => :spaces
  `5" disk,3" ok` => :comma
}

// The fields, with a bar after each.
fn sketch(row: Str, separator: Separator) -> Text {
  fields = split(row, separator) else return "unclosed"
  fields.map(field => "{field.unescaped().utf8_lossy()}|").join("")
}

test sketch {
  " a ,\tb c,,", :comma          => "a|b c|||"
  "1,5;2,5", :semicolon          => "1,5|2,5|"
  "\t 1 \t\t", :tab              => "|1|||"
  "   1   -2  3 ", :spaces       => "1|-2|3|"
  ` "a, b" ,"" ," c "`, :comma   => "a, b|| c |"
  `"gain ""low"", ok",1`, :comma => `gain "low", ok|1|`
  `"Time (s)"  "" """"`, :spaces => `Time (s)||"|`
  `5" disk,a""b,"1"2,3"`, :comma => `5" disk|a""b|"1"2|3"|`
  `1,"a`, :comma                 => "unclosed"
  `1,"a""`, :comma               => "unclosed"
  `"`, :spaces                   => "unclosed"
}

const pieces: List<Text> = ["a", "1", " ", "\t", ";", ",", "\"", "#"]

type Piece = Int where 0 <= it < 8

test "fields that are written in quotes read back, whatever they hold" (
  first: List<Piece>,
  second: List<Piece>,
  others: List<List<Piece>>,
  separator: Separator,
  is_padded: Bool,
) {
  texts = ([first, second] + others).map(field => field.map(piece => pieces[piece]).join(""))
  padding = if is_padded { "  " } else { "" }
  row = texts
    .map(text => padding + "\"" + text.replace(`"`, `""`) + "\"" + padding)
    .join("{Char(separator.byte)}")

  expect find_separator(row) == separator
  expect sketch(row, separator) == texts.map(text => "{text}|").join("")
}
