// Searching for the junction where the ride starts or ends, or where an errand is.
import ./form { Purpose }
import ./network { JunctionId, Network, appearance }

pub data Picker {
  purpose: Purpose,
  query: Text = "",
  matches: List<JunctionId> = [],
  selected: Size = 0,
}

// It lists every junction, and opens on the one that she has chosen, if she has.
pub fn Picker.new(network: Network, purpose: Purpose, chosen: JunctionId?) -> Picker {
  var picker = Picker { purpose }
  picker.search(network)
  if chosen is some(id) {
    picker.selected = picker.matches.find(id) else panic("an empty query matches every junction")
  }

  picker
}

// Each word of the query has to be the junction's number, or a part of its name. Junctions that
// share a number end up side by side, and first if it's the number that she typed.
pub fn Picker.search(edit self, network: Network) {
  key = appearance(@query)
  @matches = network.ids_where(junction => {
    name = appearance(junction.name)
    key.words().all(word => word.to_int() == junction.number or name.contains(word))
  })

  typed_number = key.words().first()?.to_int()
  @matches.sort_by(id => {
    number = network.junctions[id].number
    (typed_number != number, number)
  })

  @selected = 0
}
