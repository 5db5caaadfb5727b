import ./network_file

fn found(query: Str) -> List<Text> {
  network = network_file.parse("""
    junction a 12 52 5 De Molen
    junction b 3 52 5 Viaduct A12
    junction c 12 52 5 Café De Sluis
    """)
  var picker = Picker { end: :home, query }
  picker.search(network)
  picker.matches.map(id => network.junctions[id].label())
}

test "junctions with the typed number come before names that contain it" {
  expect found("12") == ["12 De Molen", "12 Café De Sluis", "03 Viaduct A12"]
}

test "every word has to match" {
  expect found("12 CAFÉ") == ["12 Café De Sluis"] and found("03 molen").is_empty()
  expect found("").size == 3
}

test "a name that was pasted with a soft hyphen is found by the letters that she sees" {
  network = network_file.parse("junction a 12 52 5 De Mo\u{ad}len")
  var picker = Picker { end: :home, query: "molen" }
  picker.search(network)
  expect picker.matches.size == 1
}
