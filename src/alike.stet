// Finds the addresses that may be one house, written in two ways. A whole town can have a number in
// common, as "Sector 17, Chandigarh" does, so this never compares every two addresses.
import ./address { Address }
import ./grouping { Pair }

// Returns the pairs of full addresses in which one has all of the other's numbers, and that have a
// landmark in common and no different PIN codes.
pub fn pairs(addresses: [Address]) -> Set<Pair> {
  var index = Index {}, found = Set<Pair>()
  for at, address in addresses {
    if address.key() is not none { index.add(at, address) }
  }

  for at, address in addresses {
    if address.key() is none { continue }
    for other in index.alike_within(address) {
      if other != at { found.add(Pair.ordered(at, other)) }
    }
  }

  found
}

// The addresses' sorted numbers make a tree, whose nodes are counted from the root.
type Index {
  children: Map<(Int, Text), Int> = Map(),
  // By the node at which their numbers end, and then by landmark and PIN code.
  filed: Map<Int, Map<(Text, Pin), List<Int>>> = Map(),
}

const root = 0

// Every address is under `whichever`, and also under its own code or `missing`.
type Pin = whichever | missing | code(Text)

fn codes(address: Address) -> List<Pin> { address.pins.map(pin => Pin.code(pin)) }

fn Index.add(edit self, at: Int, address: Address) {
  var node = root
  for number in address.numbers {
    next = @children.size + 1
    node = @children.get_or_insert((node, number), next)
  }

  var pins: List<Pin> = if address.pins.is_empty() { [:missing] } else { codes(address) }
  pins.push(:whichever)
  edit filed = @filed.get_or_insert(node, Map())
  for landmark in address.landmarks {
    for pin in pins { filed.get_or_insert((landmark, pin), []).push(at) }
  }
}

// Returns the alike addresses whose numbers are all among this one's, perhaps more than once.
fn Index.alike_within(self, address: Address) -> List<Int> {
  pins: List<Pin> = if address.pins.is_empty() { [:whichever] } else { codes(address) + [:missing] }
  var found = List<Int>()
  for node in @nodes_within(address.numbers) {
    filed = @filed.get(node) else continue
    for landmark in address.landmarks {
      for pin in pins {
        if filed.get((landmark, pin)) is some(others) { found.extend(others) }
      }
    }
  }

  found
}

// Returns the nodes that some of these sorted numbers lead to.
fn Index.nodes_within(self, numbers: [Text]) -> Set<Int> {
  var nodes = Set.of([root])
  for number in numbers {
    nodes.extend(nodes.filter_map(node => try @children.get((node, number))))
  }

  nodes
}
