import ./sample { blower_1, sample_site, site_json }

expect sample_site().find_client("shore-2") == :desk(:shore_2)
expect sample_site().find_client("blower-1") == :machine(blower_1)
expect sample_site().find_client("shore-3") is none

// Returns what's wrong with the sample file once `part` is replaced.
fn complaint(part: Str, replacement: Str) -> Text {
  _ = json.decode<SiteFile>(site_json.replace(part, replacement)) catch e { return "{e}" }
  "nothing"
}

test "a site file that makes no sense is refused, with the reason" {
  expect complaint("doser-2", "doser-1").contains("two machines have one name")
  expect complaint("doser-2", each("all", "none", "barge")).contains("can't be named")
  expect complaint("doser-2", each("", "doser 2", "a=b")).contains("lower-case letters")
  expect complaint(`"min": 1`, `"min": 9`).contains("min can't be above max")
  expect complaint(`"tolerance": 0`, `"tolerance": -1`).contains("can't be negative")

  second_pen = `"tolerance": 0 }, { "name": "pen", "min": 1, "max": 8, "tolerance": 0`
  expect complaint(`"tolerance": 0`, second_pen).contains("two settings have one name")
}

test "a floor has to be in its setting's range, and on a blower" {
  expect complaint(`"floor": 40`, each(`"floor": 0`, `"floor": 100`)) == "nothing"
  expect complaint(`"floor": 40`, each(`"floor": -1`, `"floor": 101`))
    .contains("between min and max")
  other_kind = each(`"max": 500`, `"max": 8`)
  expect complaint(other_kind, other_kind + `, "floor": 1`).contains("only a blower")
}

// Returns `count` copies of the JSON, each with its own number in place of `#`.
fn numbered(count: Size, item: Str) -> Text {
  List.filled_by(count, number => item.replace("#", "{number}")).join(",")
}

// The sample has 6 machines, and blower-3 has one pipe and the selector one setting.
test "a site file may reach each limit, but not pass it" {
  extra = each(0, 1)
  machine = `{ "name": "m#", "kind": "doser", "pipes": [], "settings": [] }`
  setting = `{ "name": "s#", "min": 0, "max": 0, "tolerance": 0 }`
  (part, replacement, reason) = each(
    (
      `"machines": [`,
      `"machines": [` + numbered(250 + extra, machine) + ",",
      "at most 256 machines",
    ),
    (`"nursery"`, numbered(16 + extra, `"p#"`), "at most 16 pipes"),
    (
      `"tolerance": 0 }`,
      `"tolerance": 0 },` + numbered(15 + extra, setting),
      "at most 16 settings",
    ),
    (`"purge_seconds": 10`, `"purge_seconds": ` + "{3600 + extra}", "purge_seconds"),
  )
  expect complaint(part, replacement).contains(if extra == 0 { "nothing" } else { reason })
}
