// A ride as she types it, such as "23 * 44", with a cue for each turn.

// A number is kept as it would be painted on a sign, since it may be too large for any junction.
pub type Cue = number(Text) | errand

pub table Problem | message: Str {
  empty           | "give the numbers after your start, such as \"23 27 47\""
  not_a_cue       | "give only numbers and *, with spaces or dashes between them"
}

pub fn parse(text: Str) -> List<Cue> {
  spaced = text.replace("-", " ")
  var cues = List<Cue>()
  for word in spaced.words() { cues.push(parse_word(word)) }
  if cues.is_empty() { fail Problem.empty }
  cues
}

fn parse_word(word: Str) -> Cue {
  if word == "*" { return :errand }
  if not word.bytes.all(byte => byte.is_digit()) { fail Problem.not_a_cue }
  :number(word.pad_start(2, '0'))
}
