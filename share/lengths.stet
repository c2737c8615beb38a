// The most characters in each text. Its type refuses more, and its form's field stops there.
// A type's message can't use a constant, so src/limits.tests checks that it gives the same number.

pub const max_title_length = 60
pub const max_blurb_length = 500
pub const max_strategy_name_length = 30
pub const max_nickname_length = 12
