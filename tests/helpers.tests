// What several test files share.
import wildpath

pub const digit = `{0,1,2,3,4,5,6,7,8,9}`

// This spells each of 000 to 999, which as folders are as many bases as there can be.
pub const thousand = digit.repeat(3)

pub fn is_match(pattern: Str, path: Str) -> Bool { wildpath.parse(pattern).matches(path) }
