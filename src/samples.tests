// Sites for the other modules' tests.
import ./site { Site }
import ./site_file

pub const serra_json: Str = embed "../examples/serra.json"
pub const ipe_json: Str = embed "../examples/ipe.json"      // This one has costs.
pub const crowded_json: Str = embed "../test/crowded.json"  // It has room, but only just.

pub fn serra() -> Site { site_file.parse(serra_json) }
