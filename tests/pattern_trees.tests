// Patterns as trees, for the models to draw. Each model has its own table of tokens.

pub trait Spelled { spelling(self) -> Str }

// Braces hold a first alternative, and any number of others.
pub type Piece<Token> = token(Token) | braces(List<Piece<Token>>, List<List<Piece<Token>>>)

// Returns the pattern's text.
pub fn written<Token: Spelled>(pieces: [Piece<Token>]) -> Text {
  var text = ""
  for piece in pieces {
    part = match piece {
      :token(token) => "{token.spelling()}"
      :braces(first, others) =>
        "\{{written(first)}{others.map(other => ",{written(other)}").join("")}}"
    }

    // Stars that were side by side would be read as one token.
    if text.ends_with("*") and part.starts_with("*") { text.add(`{}`) }
    text.add(part)
  }

  text
}

// Returns the tokens of each alternative, with every brace written out.
pub fn expanded<Token: Copy + Owned>(pieces: [Piece<Token>]) -> List<List<Token>> {
  [piece, ..] = pieces else return [[]]
  heads: List<List<Token>> = match piece {
    :token(token) => [[token]]
    :braces(first, others) => expanded(first) + others.flat_map(other => expanded(other))
  }

  tails = expanded(pieces[1..])
  heads.flat_map(head => tails.map(tail => head + tail))
}
