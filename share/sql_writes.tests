test "each kind of statement names its table" {
  script = each(
    "UPDATE stock SET qty = 0",
    `update only public."Stock" s set qty = 0`,
    "INSERT INTO stock(sku) SELECT sku FROM products",
    "INSERT IGNORE INTO `stock` VALUES (1)",
    "DELETE FROM [dbo].[stock] WHERE sku IN (SELECT sku FROM products)",
    "MERGE INTO stock USING products ON a = b WHEN MATCHED THEN UPDATE SET qty = 0",
    "TRUNCATE TABLE stock",
    "WITH gone AS (DELETE FROM stock RETURNING *) SELECT count(*) FROM gone",
    "DO $$ BEGIN IF true THEN UPDATE stock SET qty = 0; END IF; END $$",
    "UPDATE /* carefully */ stock SET qty = 0; UPDATE Stock SET qty = 1",
  )
  expect tables(script) == ["stock"]
}

expect tables("TRUNCATE a, b; UPDATE zamówienia SET x = 1, y = 2") == ["a", "b", "zamówienia"]

expect tables("UPDATE stock_levels SET last_update = now()") == ["stock_levels"]

test "a comment, a string or a clause isn't a statement" {
  other = each(
    "-- UPDATE prices, isn't it\n",
    "/* DELETE FROM prices */",
    "SELECT 'it''s; UPDATE prices';",
    `SELECT E'it\'s; UPDATE prices';`,
    `SELECT 'C:\';`,
    `SELECT "update" prices;`,
    "\\set ON_ERROR_STOP on\n",
    "\\echo Don't worry\n",
    "SET NOCOUNT ON\n",
    "CREATE TABLE t (id int REFERENCES prices ON UPDATE CASCADE);",
    "SELECT * FROM prices FOR UPDATE NOWAIT;",
    "INSERT INTO stock VALUES (1) ON CONFLICT (sku) DO UPDATE SET qty = 1;",
    "INSERT INTO stock VALUES (1) ON DUPLICATE KEY UPDATE qty = 1;",
  )
  expect tables("{other} UPDATE stock SET qty = 0") == ["stock"]
}

test "a statement with no WHERE of its own is pointed out" {
  script = """
    UPDATE a SET x = (1) WHERE id = 1;
    UPDATE b SET x = (SELECT y FROM c WHERE id = 1);
    DELETE FROM d -- WHERE id = 1
    DELETE FROM e WHERE id = 1;
    INSERT INTO f VALUES (1);
    WITH g AS (DELETE FROM h) SELECT 1 WHERE true;
    TRUNCATE i
    """
  expect unfiltered_lines(script) == [2, 3, 6, 7]
}

test "half-typed text is read without a panic" (pieces: List<u8>, noise: Text) {
  parts: [Str] = [
    "update ",
    "delete from ",
    "a",
    ",",
    "(",
    ")",
    "'",
    "e'",
    `\`,
    `"`,
    "/*",
    "--",
    "ż",
    "\n",
  ]
  script = pieces.map(piece => "{parts[piece % parts.size]}").join("") + noise
  expect tables(script).all(table => table_name(table) == table)
  expect unfiltered_lines(script).all(line => line >= 1)
}
