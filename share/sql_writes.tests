test "each kind of statement names its table" {
  script = each(
    "UPDATE stock SET qty = 0",
    `update only public."Stock" s set qty = 0`,
    "INSERT INTO stock(sku) SELECT sku FROM products",
    "INSERT IGNORE INTO `stock` VALUES (1)",
    "DELETE FROM [dbo].[stock] WHERE sku IN (SELECT sku FROM products)",
    "MERGE INTO stock USING products ON a = b WHEN MATCHED THEN UPDATE SET qty = 0",
    "TRUNCATE TABLE stock",
    "WITH gone AS (DELETE FROM stock RETURNING *) SELECT count(*) FROM gone",
    "DO $$ BEGIN IF true THEN UPDATE stock SET qty = 0; END IF; END $$",
    "UPDATE /* carefully */ stock SET qty = 0; UPDATE Stock SET qty = 1",
  )
  expect tables(script) == ["stock"]
}

test "no spacing, schema or modifier hides a statement's table" {
  script = each(
    "UPDATE[stock]SET qty = 0",
    "UPDATE`stock`SET qty = 0",
    `UPDATE "stock"SET qty = 0`,
    `DELETE FROM"stock"`,
    "UPDATE public . stock SET qty = 0",
    "UPDATE public.\n  stock SET qty = 0",
    `UPDATE "main shop".stock SET qty = 0`,
    "UPDATE [main shop].dbo.stock SET qty = 0",
    "UPDATE shop..stock SET qty = 0",
    "SET @n = 1.\nUPDATE stock SET qty = 0",
    "-- from an old Mac\rUPDATE stock SET qty = 0",
    "DELETE FROM ONLY (stock)",
    "INSERT LOW_PRIORITY IGNORE INTO stock VALUES (1)",
    "REPLACE DELAYED INTO stock VALUES (1)",
    "INSERT OR IGNORE INTO stock VALUES (1)",
    "UPDATE OR REPLACE stock SET qty = 0",
    "MERGE TOP (5) INTO stock USING products ON a = b",
  )
  expect tables(script) == ["stock"]
}

test "no character in a quoted name, or digit before a plain one, hides a statement's table" {
  script = each(
    `UPDATE [SRV\PROD].shop.dbo.stock SET qty = 0`,
    `UPDATE [shop (prod)].dbo.stock SET qty = 0`,
    `UPDATE "Apteka Sp. z o.o.".stock SET qty = 0`,
    "UPDATE 24apteka.stock SET qty = 0",
    "UPDATE s SET [Last update (UTC)] = NULL FROM stock s",
    "SELECT [Children's dose] FROM products; UPDATE stock SET qty = 0",
  )
  expect tables(script) == ["stock"]
}

expect tables("UPDATE shop.2026_stock SET qty = 0") == ["2026_stock"]

test "SQL Server's ways of writing a statement don't hide its table" {
  script = each(
    "UPDATE s SET qty = 0 FROM products p CROSS APPLY (SELECT TOP 1 * FROM stock) s",
    "UPDATE s SET qty = 0 FROM ((SELECT * FROM stock)) s",
    "ALTER TABLE prices ADD id int PRIMARY KEY\nUPDATE stock SET qty = 0",
    "DELETE stock WHERE qty < 0",
    "INSERT stock (sku) VALUES (1)",
    "MERGE stock AS s USING imports i ON s.id = i.id WHEN MATCHED THEN DELETE;",
  )
  expect tables(script) == ["stock"]
}

expect unfiltered_lines("DELETE stock") == [1]

expect tables("TRUNCATE ONLY batches, ONLY stock") == ["batches", "stock"]

expect unfiltered_lines("DELETE FROM stock WHERE .5 > qty; UPDATE a SET b = c[1]WHERE true") == []

expect tables("TRUNCATE a, b; UPDATE zamówienia SET x = 1, y = 2") == ["a", "b", "zamówienia"]

expect tables("UPDATE stock_levels SET last_update = now()") == ["stock_levels"]

test "an alias stands for the table behind it" {
  script = each(
    "UPDATE s SET is_low = a IS DISTINCT FROM b FROM stock s",
    "UPDATE s SET net = TRUNCATE(net, 2) FROM stock s",
    `UPDATE "on hand" SET qty = 0 FROM stock AS "on hand"`,
    "UPDATE Żaba SET qty = 0 FROM stock żaba",
    "UPDATE s SET qty = 0 FROM (SELECT * FROM (SELECT * FROM stock) t ORDER BY id, lot) s",
    "UPDATE s SET qty = 0 FROM stock s; UPDATE t SET n = 0 FROM @totals t",
    "DELETE TOP (5) PERCENT s WITH (ROWLOCK) FROM stock s WITH (UPDLOCK, HOLDLOCK)",
    "DELETE LOW_PRIORITY IGNORE `s` FROM batches USE INDEX FOR ORDER BY (i), stock PARTITION (p) s",
    "DELETE batches FROM stock batches JOIN batches stock",
  )
  expect tables(script) == ["stock"]
}

expect tables("DELETE s.*, b FROM batches b JOIN stock s JOIN prices p") == ["stock", "batches"]

test "a change to a WITH query reaches the table behind it" {
  numbered = "WITH a AS (SELECT * FROM stock), b (id, n) AS (SELECT id, rank() OVER () FROM a)"
  expect tables("{numbered} UPDATE x SET n = 0 FROM b x") == ["stock"]
  expect tables("WITH stock AS (SELECT * FROM stock) DELETE FROM stock") == ["stock"]
  expect tables("WITH a AS (SELECT * FROM batches) UPDATE stock SET qty = 0 FROM a") == ["stock"]

  // In Postgres, this changes the table called b, and in SQL Server, stock.
  expect tables("{numbered} DELETE FROM b WHERE n > 1") == ["b", "stock"]
}

test "a table isn't mistaken for an alias that has its name" {
  script = each(
    "UPDATE stock s SET qty = 0 FROM imports stock",
    "UPDATE dbo.stock SET qty = 0 FROM imports stock",
    "DELETE FROM stock s USING imports stock",
    "UPDATE stock SET qty = 0 FROM imports RETURNING id, qty stock",
    "UPDATE stock SET qty = 0 SELECT * FROM imports stock",
    "WITH a AS (UPDATE stock SET qty = 0) SELECT * FROM imports stock",
  )
  expect tables(script) == ["stock"]
}

test "an UPDATE needs the tables that it joins before SET, but not a subquery's" {
  script = each(
    "UPDATE batches b USE INDEX FOR JOIN (i, j), stock s PARTITION (p, q) SET qty = 0, lot = 1",
    "UPDATE (SELECT id FROM prices) p JOIN (batches b, stock s) ON true SET qty = 0",
    "UPDATE batches JOIN stock ON id IN (SELECT id FROM prices JOIN products) SET qty = 0",
    "UPDATE batches, LATERAL (SELECT id FROM prices) p, stock SET qty = 0",
    "WITH p AS (SELECT id FROM prices) UPDATE batches JOIN p JOIN stock SET qty = 0",
  )
  expect tables(script) == ["batches", "stock"]
}

test "a comment, a string or a clause isn't a statement" {
  other = each(
    "-- UPDATE prices, isn't it\n",
    "/* DELETE FROM prices */",
    "# Children's syrup\n",
    "BEGIN; # Delete rows from prices, isn't it\n",
    "SELECT a # b FROM #totals;",
    "SELECT 'it''s; UPDATE prices';",
    `SELECT E'it\'s; UPDATE prices';`,
    `SELECT 'C:\';`,
    `SELECT "update" prices;`,
    "\\set ON_ERROR_STOP on\n",
    "\\echo Don't worry\n",
    "SET NOCOUNT ON\n",
    "CREATE TABLE t (id int REFERENCES prices ON UPDATE CASCADE);",
    "CREATE TABLE t (id int REFERENCES prices ON DELETE CASCADE, n int);",
    "REVOKE UPDATE, DELETE ON prices FROM intern;",
    "CREATE TRIGGER t ON prices AFTER UPDATE, DELETE AS SET NOCOUNT ON;",
    "IF UPDATE(net) SET @is_changed = 1;",
    "SELECT * FROM prices FOR UPDATE NOWAIT;",
    "SELECT * FROM prices FOR NO KEY UPDATE NOWAIT;",
    "SELECT $$Insert one tablet, as the package insert says$$;",
    "INSERT INTO stock VALUES (1) ON CONFLICT (sku) DO UPDATE SET qty = 1;",
    "INSERT INTO stock VALUES (1) ON DUPLICATE KEY UPDATE qty = 1;",
  )
  expect tables("{other} UPDATE stock SET qty = 0") == ["stock"]
}

test "an apostrophe in a nested comment, or after a hash sign, hides no statement" {
  comment = each(
    "/* Before: /* it was 5 */ but that didn't work */",
    "SELECT 1 # that isn't all\n;",
    "#don't run this twice\n",
  )
  expect tables("{comment} UPDATE stock SET qty = 0 WHERE lot = 'A1'") == ["stock"]
}

test "a WHERE that's commented out doesn't count" {
  comment = each("# WHERE id = 7", "/* /* the sample */ WHERE id = 7 */")
  expect unfiltered_lines("UPDATE stock SET qty = 0 {comment}\n;") == [1]
}

test "a table is needed if it's changed whether or not a backslash escapes" {
  expect tables(`SELECT 'a\'; DELETE FROM stock -- '; DELETE FROM prices`) == ["stock", "prices"]
  expect tables(`UPDATE s SET note = 'a\' FROM stock s -- '`) == ["stock", "s"]
  expect tables(`UPDATE a JOIN b ON name = 'it\'s' JOIN stock SET qty = 0`) == ["a", "b", "stock"]
}

test "no way of quoting a value hides its statement's FROM or WHERE" {
  value = each(
    `'Children\'s'`,
    `'the nurses\' room; top shelf'`,
    `'C:\'`,
    `"5\" tape"`,
    "$$a; b -- c$$",
    "$a$it's $$ and $A$ $a$",
    "$$$$",
    "price$usd$ + $1",
  )
  script = "UPDATE s SET note = {value} FROM stock s WHERE note <> {value};"
  expect tables(script) == ["stock"] and unfiltered_lines(script).is_empty()
}

test "a string doesn't end at an apostrophe that's between dollar quotes" {
  first = each(`'C:\'`, `'\''`)
  script = """
    UPDATE s SET note = {first} FROM stock s WHERE id = 1
    UPDATE stock SET note = $$'$$ WHERE id = 2
    UPDATE stock SET note = $$s$$ WHERE id = 3
    """
  expect tables(script) == ["stock"] and unfiltered_lines(script).is_empty()
}

test "dollar quotes don't close in the middle of another pair" {
  script = `UPDATE stock SET a = '\', b = $$';$$; UPDATE s SET a = $n$$n$ FROM stock s`
  expect tables(script) == ["stock"]
}

test "the rest of a string isn't taken for one of psql's commands" {
  script = each(
    `UPDATE s SET a = '\' FROM stock s WHERE true; UPDATE stock SET a = '\ ' WHERE true`,
    `UPDATE s SET a = '\'' FROM stock s WHERE true; UPDATE stock SET a = $$'\$$ WHERE true`,
    `UPDATE s SET a = 'it\'s' FROM stock s WHERE true RETURNING id \gset`,
  )
  expect tables(script) == ["stock"] and unfiltered_lines(script).is_empty()
}

test "code between dollar quotes is read in its place, however deep it is" {
  script = """
    DELETE FROM a;
    DO $outer$BEGIN
      UPDATE b SET note = $$it's where$$;
      EXECUTE $$UPDATE c SET note = 'C:\\' WHERE id = 1$$;
    END$outer$;
    DELETE FROM d
    """
  expect tables(script) == ["a", "b", "c", "d"] and unfiltered_lines(script) == [1, 3, 6]
}

test "a statement with no WHERE of its own is pointed out" {
  script = """
    UPDATE a SET x = (1) WHERE id = 1;
    UPDATE b SET x = (SELECT y FROM c WHERE id = 1);
    DELETE FROM d -- WHERE id = 1
    DELETE FROM e WHERE id = 1;
    INSERT INTO f VALUES (1);
    WITH g AS (DELETE FROM h) SELECT 1 WHERE true;
    TRUNCATE i
    """
  expect unfiltered_lines(script) == [2, 3, 6, 7]
}

test "half-typed text is read without a panic" (pieces: List<u8>, noise: Text) {
  parts: [Str] = [
    "update ",
    "delete from ",
    "delete ",
    " set ",
    " from ",
    " join ",
    "select ",
    "top ",
    "a",
    ",",
    "(",
    ")",
    "'",
    "e'",
    "$$",
    "$ż$",
    "[",
    `\`,
    `"`,
    "/*",
    "--",
    "ż",
    "\n",
  ]
  script = pieces.map(piece => "{parts[piece % parts.size]}").join("") + noise
  expect tables(script).all(table => table_name(table) == table)
  expect unfiltered_lines(script).all(line => line >= 1)
}
