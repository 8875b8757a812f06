// Sites for the other modules' tests.

pub const serra_json: Str = embed "../examples/serra.json"
