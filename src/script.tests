// The scripts in test/ give what's written here to the real databases.
import ./folders
import ./planner { Lookup }

test "a script makes each table before those that reference it, and then the view" {
  input = "zip,a\"b\n80331,L'Aquila\n,\"\"\n"
  made = database.from_pieces(folders.planned(input, [Lookup { key: [0], moved: [1] }]))
  expect write(made) == opening + """

    CREATE TABLE "by_zip" (
      "zip" BIGINT,
      "a""b" TEXT NOT NULL,
      CONSTRAINT "by_zip_key" UNIQUE ("zip")
    );
    INSERT INTO "by_zip" VALUES
    (80331,'L''Aquila'),
    (NULL,'');
    CREATE INDEX "by_zip_join" ON "by_zip" (coalesce("zip", 0));
    /* /* */ -- */ ANALYZE "by_zip";

    CREATE TABLE "main" (
      "row_number" BIGINT NOT NULL,
      "zip" BIGINT,
      CONSTRAINT "main_key" PRIMARY KEY ("row_number"),
      FOREIGN KEY ("zip") REFERENCES "by_zip" ("zip")
    );
    INSERT INTO "main" VALUES
    (1,80331),
    (2,NULL);
    /* /* */ -- */ ANALYZE "main";

    CREATE VIEW "original" AS
    SELECT
      "main"."row_number" AS "row_number",
      "main"."zip" AS "zip",
      "by_zip"."a""b" AS "a""b"
    FROM "main"
    LEFT JOIN "by_zip" ON coalesce("by_zip"."zip", 0) = coalesce("main"."zip", 0)
      AND ("by_zip"."zip" IS NULL) = ("main"."zip" IS NULL);

    COMMIT;

    """
}

test literal {
  "a\rb\nc\\" => "'a\rb\nc\\'"
  "'\r\n\r "  => "replace('''\r \n\r  ', '\r ', '\r')"
}

test "no row is lost or repeated between one INSERT and the next" {
  lines = write(database.from_pieces(folders.planned("a\n" + "x\n".repeat(20_000)))).lines()
  expect lines.count(line => line.starts_with("INSERT")) == 4
  expect lines
      .filter(line => line.starts_with("("))
      .map(line => "{line.trim_chars(ascii_set(",;"))}")
    == List.filled_by(20_000, row => "({row + 1},'x')")
}
