// Lists of Unicode's characters, kept apart from the server's and from the library's.

// Unicode's White_Space.
pub fn is_space(c: Char) -> Bool {
  Int(c) is 0x9..=0xd | 0x20 | 0x85 | 0xa0 | 0x1680 | 0x2000..=0x200a | 0x2028 | 0x2029 | 0x202f
    | 0x205f | 0x3000
}

// Unicode's Default_Ignorable_Code_Point.
pub fn is_invisible(c: Char) -> Bool {
  Int(c) is 0xad | 0x34f | 0x61c | 0x115f | 0x1160 | 0x17b4 | 0x17b5 | 0x180b..=0x180f
    or Int(c) is 0x200b..=0x200f | 0x202a..=0x202e | 0x2060..=0x206f | 0x3164 | 0xfe00..=0xfe0f
    or Int(c) is 0xfeff | 0xffa0 | 0xfff0..=0xfff8 | 0x1bca0..=0x1bca3 | 0x1d173..=0x1d17a
    or Int(c) is 0xe0000..=0xe0fff
}

pub fn is_hyphen(c: Char) -> Bool { Int(c) is 0x2d | 0x2010..=0x2013 | 0x2212 }
