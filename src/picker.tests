import ./network_file
import ./samples { Name, Spelling }

fn found(query: Str) -> List<Text> {
  network = network_file.parse("""
    junction a 12 52 5 De Molen
    junction b 3 52 5 Viaduct A12
    junction c 12 52 5 Café De Sluis
    """)
  var picker = Picker { purpose: :home, query }
  picker.search(network)
  picker.matches.map(id => network.junctions[id].label())
}

test "junctions with the typed number come before names that contain it" {
  expect found("12") == ["12 De Molen", "12 Café De Sluis", "03 Viaduct A12"]
}

test "every word has to match" {
  expect found("12 CAFÉ") == ["12 Café De Sluis"] and found("03 molen").is_empty()
  expect found("").size == 3
}

test "a name that was pasted with a soft hyphen is found by the letters that she sees" {
  network = network_file.parse("junction a 12 52 5 De Mo\u{ad}len")
  var picker = Picker { purpose: :home, query: "molen" }
  picker.search(network)
  expect picker.matches.size == 1
}

test "--home and the picker find the junctions that she means, however either is spelled" {
  junctions: List<(Int, Name)> = [(5, :mill), (5, :lock), (12, :mill), (5, :river)]
  for written in Spelling.all {
    lines =
      junctions.map(((number, name)) => "junction {name}{number} {number} 52 5 {written.of(name)}")
    network = network_file.parse(lines.join("\n"))
    for typed in Spelling.all {
      for (number, name) in junctions {
        for prefix in ["", "{number} ", "{number.zero_pad(2)} ", " {number}\u{a0} "] {
          meant = junctions.filter(other => other.1 == name and (prefix == "" or other.0 == number))
          var picker = Picker { purpose: :home, query: "{prefix}{typed.of(name)}" }
          picker.search(network)
          expect picker.matches.map(id => junctions[Int(id)]) == meant
          expect network.find(picker.query).map(id => junctions[Int(id)]) == meant
        }
      }
    }
  }
}
