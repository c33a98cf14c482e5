// The names that a path can hold, but that no folder lists.

// Returns whether the name is empty, `.` or `..`. A walk never comes to one of those, and an
// exclusion doesn't take one for a folder. `dot` is '.', as a byte or a Char to suit the name.
pub fn is_unlisted<T: Equal>(name: [T], dot: T) -> Bool {
  name.size <= 2 and name.all(item => item == dot)
}
