// Laws about several calls. This file is only here for its proofs.
import ./core/meaning
import ./core/text_lemmas
import ./wildpath

// An escaped name is always a valid pattern, which matches that name and no other.
pub fn match_escaped(name: Str, path: Str) -> Bool {
  claim succeeds and result == (path == name)

  proof meaning.literals_match_only_themselves(name.char_list(), path.char_list(), 0)
  proof text_lemmas.same_chars(path, name)
  wildpath.parse(wildpath.escape(name)).matches(path)
}
