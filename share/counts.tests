test "a table has one name, however it's spelled" {
  typed = each(
    "stock",
    " Stock ",
    `"STOCK"`,
    "`stock`",
    "public.stock",
    "[dbo].[Stock]",
    `"main shop" . stock`,
  )
  expect table_name(typed) == "stock"
}

expect table_name("Stock_Audit_2027") == "stock_audit_2027"

test "Polish letters match in either case, and however they're encoded" {
  expect table_name(each("ZAMÓWIENIA", "zamo\u{301}wienia")) == "zamówienia"
}

test "what isn't one table's name is refused" {
  expect table_name(each("", " ", "stock, products", "stock s", "public.", "stock;")) is none
  expect table_name(each("stock public.prices", `"stock", "public".prices`, `"on hand"`)) is none
}

test "a saved name reads as itself" (typed: Text) {
  name = table_name(typed) else return
  expect table_name(name) == name
}

pub fn counts_of(listed: [(TableName, Rows)]) -> Counts { Map.of(listed, pair => pair) }

test "counts agree table by table, and not by their total or their order" {
  expected = counts_of([("stock", 12), ("batches", 3)])
  expect agree(expected, counts_of([("batches", 3), ("stock", 12), ("audit", 0)]))
  expect differing(expected, counts_of([("stock", 3), ("batches", 12)])) == ["stock", "batches"]
  expect differing(expected, counts_of([("stock", 12), ("audit", 3)])) == ["batches", "audit"]
}
