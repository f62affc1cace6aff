test "a table has one name, however it's spelled" {
  typed = each("stock", " Stock ", `"STOCK"`, "`stock`", "public.stock", "[dbo].[Stock]")
  expect table_name(typed) == "stock"
}

test "Polish letters match in either case, and however they're encoded" {
  expect table_name(each("ZAMÓWIENIA", "zamo\u{301}wienia")) == "zamówienia"
}

test "what isn't one table's name is refused" {
  expect table_name(each("", " ", "stock, products", "stock s", "public.", "stock;")) is none
}

test "a saved name reads as itself" (typed: Text) {
  name = table_name(typed) else return
  expect table_name(name) == name
}
