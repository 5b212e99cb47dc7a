// Which page of the programme, beside the salon, is open.
import ./rules/customers { Customer, worst_exaggerator }

pub table Leaf | label: Str {
  gossip       | "Gossip"
  salon        | "Salon"
  town         | "Town"
}

pub var leaf = Leaf.gossip
pub var customer = worst_exaggerator

pub fn turn_to(wanted: Leaf) { @leaf = wanted }

pub fn introduce(wanted: Customer) {
  @customer = wanted
  turn_to(:salon)
}
