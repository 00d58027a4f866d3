// The farm in site.json, which most tests use. Its north and south pipes each have a doser and a
// blower, and meet at the selector. blower-3 has a pipe to itself.
import json
import ./site { Site, SiteFile }

pub const site_json: [u8] = embed "../site.json"

pub const doser_1 = 0
pub const blower_1 = 1
pub const doser_2 = 2
pub const blower_2 = 3
pub const selector = 4
pub const blower_3 = 5

pub fn sample_site() -> Site {
  Site(json.decode<SiteFile>(site_json) catch e { panic("{e}") })
}
