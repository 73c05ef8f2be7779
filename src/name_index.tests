import ../device { Device, SimulatedDisk }
import ./chains
import ./chunks { Chunks }
import ./layout { Shape }
import ./record { Record }

test "names that are chosen to collide are all found, by a Map"
    with Device = SimulatedDisk(1 << 20) {
  var store = Store(Chunks.format(Shape {})), index = NameIndex(), added = Map<Text, Address>()
  for number in 0..32 * longest_search {
    text = "{number}"
    if Name(text).key >= 1 << 20 { continue }

    expect index.find(edit store, Name(text)) is none
    at = chains.add_head(edit store, 0, Record.name(0, text))
    index.add(Name(text), at)
    added[text] = at
  }

  expect index.by_text is not none and Set.of(index.addresses()) == Set.of(added.values())
  for text, at in added {
    expect not index.is_empty() and index.find(edit store, Name(text)) == at
    index.remove(Name(text), at)
    expect index.find(edit store, Name(text)) is none
  }

  expect index.is_empty()
}
