// A ride as she types it, such as "23 * 44", with a cue for each turn.
import ./network { JunctionId }
import ./trip { Place, Step, Trip }

// A number is kept as it would be painted on a sign, since it may be too large for any junction.
pub type Cue = number(Text) | errand

pub table Problem | message: Str {
  empty           | "give the numbers after your start, such as \"23 27 47\""
  not_a_cue       | "give only numbers and *, with spaces or dashes between them"
}

pub fn parse(text: Str) -> List<Cue> {
  spaced = text.replace("-", " ")
  var cues = List<Cue>()
  for word in spaced.words() { cues.push(parse_word(word)) }
  if cues.is_empty() { fail Problem.empty }
  cues
}

fn parse_word(word: Str) -> Cue {
  if word == "*" { return :errand }
  if not word.bytes.all(byte => byte.is_digit()) { fail Problem.not_a_cue }
  :number(word.pad_start(2, '0'))
}

// Returns the steps from there that this cue could mean, whether or not they'd get her home.
pub fn Cue.steps(self, trip: Trip, from: Place) -> List<Step> {
  trip.steps_from(from).filter(step => match (self, step) {
    (:number(sign), :link(link)) => sign.to_int() == trip.junction(link.to).number
    (:errand, :errand(_)) => true
    (:number(_), :errand(_)) | (:errand, :link(_)) => false
  })
}

// Returns the junctions that those steps lead to, each one once.
pub fn Cue.junctions(self, trip: Trip, from: Place) -> List<JunctionId> {
  var ids = List<JunctionId>()
  for step in @steps(trip, from) { ids.push_unique(from.after(step).junction) }
  ids
}
