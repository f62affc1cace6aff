// Scripts are built from pieces, so where a name stands alone is known without searching for it.
type Spelling = Int where 0 <= it <= 2
type Joiner = Int where 0 <= it < joiners.size
type Divider = Int where 0 <= it < dividers.size
type Piece = name(Spelling) | joiner(Joiner) | divider(Divider)

const joiners: List<Text> = ["x", "RE", "ł", "Ż", "a\u{328}", "я", "2", "٣", "_"]

const dividers: List<Text> = [
  " ", "\n", "\r", "\t", "\u{a0}", "\u{200b}", "\u{0}", ".", "...", ";", "'", "\"", "`", "[", "]",
  "(", "\\", "$", "$$", "#", "-", "-- ", "/*", "*/", ":", "@", "„", "…", "⚠\u{fe0f}",
]

test "a script names a table just where no letter, digit or underscore is next to its name" (
  pieces: [Piece; 6],
) {
  spellings = each<List<Text>>(
    ["stock", "STOCK", "sToCk"],
    ["zamówień", "ZAMÓWIEŃ", "Zamo\u{301}wien\u{301}"],
    ["#old-stock$", "#OLD-STOCK$", "#Old-Stock$"],
  )

  texts = pieces.map(piece => match piece {
    :name(i) => spellings[i]
    :joiner(i) => joiners[i]
    :divider(i) => dividers[i]
  })

  // The last name has punctuation at each end, so it doesn't join on to itself.
  is_punctuated = spellings[0].starts_with("#")
  joins = pieces.map(it => it is :joiner(_) or (it is :name(_) and not is_punctuated))
  var is_named = false
  for i, piece in pieces {
    if piece is :name(_) and joins.get(i - 1) != true and joins.get(i + 1) != true {
      is_named = true
    }
  }

  table = counts.table_name(spellings[1]) else panic("it's a table's name")
  expect of(texts.join("")).has(table) == is_named
}

expect of("xa-a-a").has("a-a") and not of("xa-a-ax").has("a-a")
expect counts.table_name("Straße") is some(table) and of("DELETE FROM Straße").has(table)
expect not of("stock").has("stock_audit") and not of("").has("stock")
