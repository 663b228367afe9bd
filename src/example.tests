// The example that README.md shows, for the other tests.

pub const widgets: Str = embed "../example/widgets.cls"
pub const bakery: Str = embed "../example/bakery.cls"
pub const dentist: Str = embed "../example/dentist.cls"
