import ./sample { blower_1, sample_site, site_json }

expect sample_site().find_client("shore-2") == :desk(:shore_2)
expect sample_site().find_client("blower-1") == :machine(blower_1)
expect sample_site().find_client("shore-3") is none

// Returns what's wrong with the sample file once `part` is replaced.
fn complaint(part: Str, replacement: Str) -> Text {
  _ = json.decode<SiteFile>(site_json.replace(part, replacement)) catch e { return "{e}" }
  "nothing"
}

test "a site file that makes no sense is refused, with the reason" {
  expect complaint("doser-2", "doser-1").contains("two machines have one name")
  expect complaint("doser-2", each("all", "none", "barge")).contains("can't be named")
  expect complaint("doser-2", each("", "doser 2", "a=b")).contains("lower-case letters")
  expect complaint(`"min": 1`, `"min": 9`).contains("min can't be above max")
  expect complaint(`"tolerance": 0`, `"tolerance": -1`).contains("can't be negative")

  second_pen = `"tolerance": 0 }, { "name": "pen", "min": 1, "max": 8, "tolerance": 0`
  expect complaint(`"tolerance": 0`, second_pen).contains("two settings have one name")
}
