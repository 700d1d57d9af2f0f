// Finds the rows of a list that has one repeater to a line, so that each is read by itself.
import ./frequency
import ./tokens { Tokens }

fn begins_with_frequency(tokens: Tokens, opener: Int) -> Bool {
  tokens.decimals(opener) >= 3
    and frequency.read(tokens.word(opener)) is some(value)
    and frequency.is_in_a_band(value)
}

// The call sign may have a prefix, as in VE3/K1A.
fn begins_with_call_sign(tokens: Tokens, opener: Int) -> Bool {
  tokens.is_call_sign(opener)
    or (tokens.word(opener + 1) == "/"
      and not tokens.word(opener).has('.')
      and tokens.is_call_sign(opener + 2))
}

// Whether a token begins a row of a list, below another row. Both lines have to begin with a call
// sign, or with a repeater-band frequency to three decimals. Any other may just be wrapped prose.
pub fn begins_next_row(tokens: Tokens, at: Int) -> Bool {
  above = tokens.opener_above(at) else return false
  (begins_with_frequency(tokens, above) and begins_with_frequency(tokens, at))
    or (begins_with_call_sign(tokens, above) and begins_with_call_sign(tokens, at))
}

// Whether a row of a list begins after the token `first`, and by the token `last`.
pub fn are_in_different_rows(tokens: Tokens, first: Int, last: Int) -> Bool {
  any at in first + 1..last + 1 { begins_next_row(tokens, at) }
}
