// The sizes that the picture and its keypad share, in pixels.

pub const screen_width = 390
pub const screen_height = 844
pub const screen_middle = screen_width / 2

// That of the messages, the field and the word above the keys.
pub const font_size = 17
