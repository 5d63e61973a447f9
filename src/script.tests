// The scripts in test/ give what's written here to the real databases.
import ./planner { Lookup }
import ./test_helpers/folders

// Leaves out the comments that start with /*, which PostgreSQL nests, and the line breaks and
// spaces around them. No name or value in these tests looks like one.
fn seen_by_postgres(script: Str) -> Text {
  var seen = List<u8>(), depth = 0, at = 0
  while at < script.size {
    step = match script.bytes[at..] {
      ['/', '*', ..] => 1
      ['*', '/', ..] => -1
      else => 0
    }

    depth += step
    expect depth >= 0
    if depth == 0 and step == 0 { seen.push(script[at]) }
    at += if step == 0 { 1 } else { 2 }
  }

  expect depth == 0
  lines = seen.utf8_lossy().lines().map(line => "{line.trim()}")
  lines.filter(line => not line.is_empty() and not line.starts_with("--")).join("\n")
}

test "PostgreSQL sees nothing of the permit, whatever the names are" {
  script = write(database.from_pieces(folders.planned("a\nx\n")))
  expect seen_by_postgres(script) == """
    BEGIN;
    SET LOCAL client_encoding = 'UTF8';
    SET LOCAL standard_conforming_strings = on;
    CREATE TABLE "main" (
    "row_number" BIGINT NOT NULL,
    "a" TEXT NOT NULL,
    CONSTRAINT "main_key" PRIMARY KEY ("row_number")
    );
    INSERT INTO "main"
    VALUES
    (1,'x')
    ;
    ANALYZE "main";
    CREATE VIEW "original" AS
    SELECT
    "main"."row_number" AS "row_number",
    "main"."a" AS "a"
    FROM "main";
    COMMIT;
    """
  expect seen_by_postgres(Permit { name: "p" }.request([each("a*/b", "a/*b", "*/*")])) == ""
}

test "a script makes each table before those that reference it, and then the view" {
  input = "zip,a\"b\n80331,L'Aquila\n,\"\"\n"
  made = database.from_pieces(folders.planned(input, [Lookup { key: [0], moved: [1] }]))
  permit = Permit { name: `"tablesplit_permit"` }
  granted = `/* /* */ ) WHERE EXISTS (SELECT * FROM temp."tablesplit_permit") -- */`
  expect write(made)
    == opening + permit.request(["main", "by_zip", "by_zip_join", "original"]) + """

      CREATE TABLE "by_zip" (
        "zip" BIGINT,
        "a""b" TEXT NOT NULL,
        CONSTRAINT "by_zip_key" UNIQUE ("zip")
      );
      INSERT INTO "by_zip" /* /* */ SELECT * FROM ( -- */
      VALUES
      (80331,'L''Aquila'),
      (NULL,'')
      {granted}
      ;
      CREATE INDEX "by_zip_join" ON "by_zip" (coalesce("zip", 0));
      /* /* */ -- */ ANALYZE "by_zip";

      CREATE TABLE "main" (
        "row_number" BIGINT NOT NULL,
        "zip" BIGINT,
        CONSTRAINT "main_key" PRIMARY KEY ("row_number"),
        FOREIGN KEY ("zip") REFERENCES "by_zip" ("zip")
      );
      INSERT INTO "main" /* /* */ SELECT * FROM ( -- */
      VALUES
      (1,80331),
      (2,NULL)
      {granted}
      ;
      /* /* */ -- */ ANALYZE "main";

      CREATE VIEW "original" AS
      SELECT
        "main"."row_number" AS "row_number",
        "main"."zip" AS "zip",
        "by_zip"."a""b" AS "a""b"
      FROM "main"
      LEFT JOIN "by_zip" ON coalesce("by_zip"."zip", 0) = coalesce("main"."zip", 0)
        AND ("by_zip"."zip" IS NULL) = ("main"."zip" IS NULL);

      {permit.roll_back_if_refused()}COMMIT;

      """
}

test literal {
  "a\rb\nc\\" => "'a\rb\nc\\'"
  "'\r\n\r "  => "replace('''\r \n\r  ', '\r ', '\r')"
}

test "no row is lost or repeated between one INSERT and the next" {
  lines = write(database.from_pieces(folders.planned("a\n" + "x\n".repeat(20_000)))).lines()
  expect lines.count(line => line.starts_with("INSERT")) == 4
  expect lines.filter(line => line.starts_with("(")).map(line => "{line.trim_chars(",")}")
    == List.filled_by(20_000, row => "({row + 1},'x')")
}
