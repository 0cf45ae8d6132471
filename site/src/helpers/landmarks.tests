// What the page tests find their way by, such as the names in the sample garden.
pub const zucchini = "Black Beauty zucchini"
pub const acorn = "Table Queen acorn"
pub const butternut = "Waltham butternut"
pub const corn = "Golden Bantam corn"
pub const popcorn = "Dakota Black popcorn"
pub const cucumber = "Armenian cucumber"
pub const raab = "Broccoli raab"

// The sample garden's figure runs from Mar 1 to Nov 30.
pub const first_day_shown = 59
pub const days_shown = 275.0

pub const mark_box = ".inspector [type=checkbox]"

pub fn bar(name: Str) -> Text { "Sowing date of {name}" }
