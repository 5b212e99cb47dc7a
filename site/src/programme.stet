// Which page of the programme, beside the salon, is open.
pub table Leaf | label: Str {
  gossip       | "Gossip"
  town         | "Town"
}

pub var leaf = Leaf.gossip

pub fn turn_to(wanted: Leaf) { @leaf = wanted }
