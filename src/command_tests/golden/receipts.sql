BEGIN;

-- Only PostgreSQL nests comments, so SQLite skips the lines that start like these.
/* /* */ -- */ SET LOCAL client_encoding = 'UTF8';
/* /* */ -- */ SET LOCAL standard_conforming_strings = on;

-- Only SQLite reads these lines. It loads nothing if one of the names is taken.
/* /* */ CREATE TEMP TABLE IF NOT EXISTS "tablesplit_permit" (is_free CONSTRAINT "a name that this script creates is already taken" CHECK (is_free)); -- */
/* /* */ INSERT INTO temp."tablesplit_permit" SELECT count(*) = 0 FROM (SELECT * FROM sqlite_master UNION ALL SELECT * FROM sqlite_temp_master) WHERE type <> 'trigger' AND name COLLATE NOCASE IN ('main', 'by_kunde', 'by_land', 'by_land_join', 'original'); -- */

CREATE TABLE "by_land" (
  "land" TEXT,
  "name" TEXT NOT NULL,
  CONSTRAINT "by_land_key" UNIQUE ("land")
);
INSERT INTO "by_land" /* /* */ SELECT * FROM ( -- */
VALUES
(NULL,'keine Angabe gemacht'),
('DE','Deutschland; Bund'),
('FR','Frankreich (Republik)'),
('','leer gelassen vom Kunden')
/* /* */ ) WHERE EXISTS (SELECT * FROM temp."tablesplit_permit") -- */
;
CREATE INDEX "by_land_join" ON "by_land" (coalesce("land", ''));
/* /* */ -- */ ANALYZE "by_land";

CREATE TABLE "by_kunde" (
  "kunde" TEXT NOT NULL,
  "land" TEXT,
  CONSTRAINT "by_kunde_key" PRIMARY KEY ("kunde"),
  FOREIGN KEY ("land") REFERENCES "by_land" ("land")
);
INSERT INTO "by_kunde" /* /* */ SELECT * FROM ( -- */
VALUES
('K1',NULL),
('K2','DE'),
('K3',NULL),
('K4','FR'),
('K5','DE'),
('K6',''),
('K7','FR'),
('K8',NULL)
/* /* */ ) WHERE EXISTS (SELECT * FROM temp."tablesplit_permit") -- */
;
/* /* */ -- */ ANALYZE "by_kunde";

CREATE TABLE "main" (
  "row_number" BIGINT NOT NULL,
  "beleg" BIGINT NOT NULL,
  "kunde" TEXT NOT NULL,
  CONSTRAINT "main_key" PRIMARY KEY ("row_number"),
  FOREIGN KEY ("kunde") REFERENCES "by_kunde" ("kunde")
);
INSERT INTO "main" /* /* */ SELECT * FROM ( -- */
VALUES
(1,101,'K1'),
(2,102,'K2'),
(3,103,'K3'),
(4,104,'K4'),
(5,105,'K5'),
(6,106,'K6'),
(7,107,'K7'),
(8,108,'K8'),
(9,109,'K2'),
(10,110,'K4'),
(11,111,'K1'),
(12,112,'K3'),
(13,113,'K6'),
(14,114,'K8'),
(15,115,'K5'),
(16,116,'K7'),
(17,117,'K1'),
(18,118,'K2'),
(19,119,'K6'),
(20,119,'K6')
/* /* */ ) WHERE EXISTS (SELECT * FROM temp."tablesplit_permit") -- */
;
/* /* */ -- */ ANALYZE "main";

CREATE VIEW "original" AS
SELECT
  "main"."row_number" AS "row_number",
  "main"."beleg" AS "beleg",
  "main"."kunde" AS "kunde",
  "by_kunde"."land" AS "land",
  "by_land"."name" AS "name"
FROM "main"
LEFT JOIN "by_kunde" ON "by_kunde"."kunde" = "main"."kunde"
LEFT JOIN "by_land" ON coalesce("by_land"."land", '') = coalesce("by_kunde"."land", '')
  AND ("by_land"."land" IS NULL) = ("by_kunde"."land" IS NULL);

/* /* */ CREATE TEMP TABLE IF NOT EXISTS "tablesplit_permit" (is_free CONSTRAINT "a name that this script creates is already taken" CHECK (is_free)); -- */
/* /* */ INSERT OR ROLLBACK INTO temp."tablesplit_permit" SELECT 0 WHERE NOT EXISTS (SELECT * FROM temp."tablesplit_permit"); -- */
/* /* */ DROP TABLE IF EXISTS temp."tablesplit_permit"; -- */
COMMIT;
