// A ride as she types it, such as "23 * 44", with a cue for each turn.
import ./network { JunctionId }
import ./trip { Place, Step, Trip }

// A number is kept as it would be painted on a sign, since it may be too large for any junction.
pub type Cue = number(Text) | errand

pub table Problem | message: Str {
  empty           | "give the numbers after your start, such as \"23 27 47\""
  not_a_cue       | "give only numbers and *, with spaces or dashes between them"
}

pub fn parse(text: Str) -> List<Cue> {
  spaced = text.replace("-", " ")
  var cues = List<Cue>()
  for word in spaced.words() { cues.push(parse_word(word)) }
  if cues.is_empty() { fail Problem.empty }
  cues
}

fn parse_word(word: Str) -> Cue {
  if word == "*" { return :errand }
  if not word.bytes.all(byte => byte.is_digit()) { fail Problem.not_a_cue }
  :number(word.pad_start(2, '0'))
}

// A number means a link to a junction that has it, and a star means the errand that's left here.
pub spec fn Cue.means(self, trip: Trip, from: Place, step: Step) -> Bool {
  trip.has_step(from, step) and match step {
    :link(link) => self is :number(sign)
      and Int(link.to) < trip.network.junctions.size
      and sign.to_int() == trip.network.junctions[link.to].number
    :errand(_) => self is :errand
  }
}

pub spec fn Cue.is_skipped(self, trip: Trip, from: Place) -> Bool {
  self is :errand and every step: Step { not @means(trip, from, step) }
}

// It could mean two different junctions.
pub spec fn Cue.is_ambiguous(self, trip: Trip, from: Place) -> Bool {
  any one: Step {
    any other: Step {
      @means(trip, from, one)
        and @means(trip, from, other)
        and from.after(one).junction != from.after(other).junction
    }
  }
}

// Returns the steps from there that this cue could mean, whether or not they'd get her home.
pub fn Cue.steps(self, trip: Trip, from: Place) -> List<Step> {
  claim every step: Step { result.has(step) == @means(trip, from, step) }

  trip.steps_from(from).filter(step => match (self, step) {
    (:number(sign), :link(link)) => sign.to_int() == trip.junction(link.to).number
    (:errand, :errand(_)) => true
    (:number(_), :errand(_)) | (:errand, :link(_)) => false
  })
}

// Returns the junctions that those steps lead to, each one once.
pub fn Cue.junctions(self, trip: Trip, from: Place) -> List<JunctionId> {
  claim (result.size > 1) == @is_ambiguous(trip, from)

  var ids = List<JunctionId>()
  steps = @steps(trip, from)
  for at, step in steps {
    invariant every done in steps[..at] { ids.has(from.after(done).junction) }

    ids.push_unique(from.after(step).junction)
  }

  ids
}
