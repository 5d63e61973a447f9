// These pieces are written by hand, so they also pin down the format that old folders have.
const original = "id,zip,city\r\n1,,none\r\n2,\"\",blank\r\n3,\"80\",M\r\n3,\"80\",M\r\n4,80,M"

fn pieces() -> Files {
  description = `
    {
      "delimiter": ",", "has_header": true, "has_quotes": true,
      "main": {"file": "main.csv", "rows": 5, "columns": ["id", "zip"]},
      "lookups": [{
        "file": "by_zip.csv", "rows": 3, "columns": ["city"],
        "key": [{"column": "zip", "referenced_by": "main.csv", "has_missing": true}]
      }],
      "original": {
        "bytes": 62, "sha256": "CHECKSUM", "columns": ["id", "zip", "city"],
        "layout": {
          "preamble": "",
          "endings": [{"text": "\r\n", "records": 5}, {"text": "", "records": 1}]
        }
      }
    }
    `
  var files = Files()
  files["schema.json"] = description.replace("CHECKSUM", schema.checksum(original)).into_bytes()
  files["main.csv"] = copy "id,zip\n1,\n2,\"\"\n3,\"80\"\n3,\"80\"\n4,80\n".bytes
  files["by_zip.csv"] = copy "zip,city\n80,M\n\"\",blank\n,none\n".bytes
  files
}

fn damage_from(file: Str, before: Str, after: Str) -> Text {
  var files = pieces()
  files[file] = files[file].replace(before, after)
  _ = rebuild(files) catch e { return "{e}" }
  "no damage"
}

test "keys match by value, and a missing key isn't an empty one" {
  expect rebuild(pieces()) == original.bytes
}

test "damaged tables are refused" {
  expect damage_from("by_zip.csv", ",none\n", "")
    == "by_zip.csv: it lacks the key for row 1 of the original"
  expect damage_from("by_zip.csv", ",none\n", ",none\n\"80\",M\n")
    == "by_zip.csv: row 4 has the key of an earlier row"
  expect damage_from("by_zip.csv", "80,M", "80")
    == "by_zip.csv: line 2: expected 2 cells, but found 1"
  expect damage_from("by_zip.csv", "\n", ",\n") == "by_zip.csv: it should have 2 columns"
  expect damage_from("main.csv", "4,80\n", "")
    == "main.csv: it has another number of rows than the original"
  expect damage_from("by_zip.csv", "80,M", "80,N")
    == "schema.json: the pieces no longer join to a file with the original's checksum"
}

test "a damaged description is refused" {
  expect damage_from("schema.json", `["city"]`, `["town"]`)
    == "schema.json: no table has the column city"
  expect damage_from("schema.json", `"column": "zip"`, `"column": "city"`)
    == "schema.json: no earlier table has the key city"
  expect damage_from("schema.json", `["id", "zip", "city"]`, "[]")
    == "schema.json: the original has no columns"
  expect damage_from("schema.json", "by_zip", "other") == "other.csv: the file is missing"
  expect damage_from("schema.json", `: ","`, `: ""`).starts_with(`schema.json: "delimiter"`)
}

test "no change to one byte of the pieces gives a wrong file, or a crash" {
  whole = pieces()
  for name, contents in whole {
    for at in 0..contents.size {
      for replacement in ["", "0", ",", "\"", "\n"] {
        var files = copy whole
        files[name] = concat([contents[..at], replacement, contents[at + 1..]])
        rebuilt = rebuild(files) catch _ { continue }
        expect rebuilt == original.bytes
      }
    }
  }
}

test "the checksum is SHA-256, of every byte" {
  expect schema.checksum("abc")
    == "ba7816bf8f01cfea414140de5dae2223b00361a396177a9cb410ff61f20015ad"
  expect schema.checksum("a".repeat(1_000_000))
    == "cdc76e5c9914fb9281a1c7e284d73e67f1809a48a497200e046d39ccc7112cd0"
}
