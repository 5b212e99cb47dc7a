// Who sits where, and how each chair's dryer is set.
import json { Json }
import ./customers { Customer }

pub const chair_count = 40
pub const last_chair = chair_count - 1

// Chairs count from 0 here, and from 1 wherever a person reads them.
pub type Chair = Int where 0 <= it < chair_count

// `loudness` multiplies the chance of a mistake.
pub table Blast | label: Str | loudness: Int {
  purr          | "Purr"     | 1
  roar          | "Roar"     | 2
  gale          | "Gale"     | 5
}

pub table Blast.next(self) -> Blast {
  :purr => :roar
  :roar => :gale
  :gale => :purr
}

pub data Dryer { blast: Blast = :roar, is_lifted: Bool = false }

// A dryer is bolted to its chair, so it stays behind when its customer moves.
pub type Salon { pub readonly seating: List<Customer>, pub readonly dryers: List<Dryer> }
  claim @seating.size == chair_count and @dryers.size == chair_count
  // However the seats are swapped, nobody is lost and nobody sits in two.
  claim every customer in Customer.all { @seating.count(seated => seated == customer) == 1 }

pub Salon is Json

pub fn Salon.new() -> Salon {
  dryers = List.filled_by(chair_count, chair => Dryer {
    blast: if chair % 3 == 0 { :purr } else { :roar },
  })

  Salon { seating: Customer.all, dryers }
}

pub fn Salon.chair_of(self, customer: Customer) -> Chair {
  claim @seating[result] == customer
  claim never panics

  prove Customer.all[Int(customer)] == customer
  @seating.find(customer) else panic("every customer has a chair")
}

pub fn Salon.swap(edit self, a: Chair, b: Chair) {
  claim @seating[a] == old @seating[b] and @seating[b] == old @seating[a]
  claim every chair in 0..chair_count {
    chair == a or chair == b or @seating[chair] == old @seating[chair]
  }

  claim @dryers == old @dryers

  @seating.swap(a, b)
}

pub fn Salon.set_blast(edit self, chair: Chair, blast: Blast) {
  claim @dryers[chair] == Dryer { ..old @dryers[chair], blast }
  claim differ_only_in_dryer(old self, self, chair)

  @dryers[chair].blast = blast
}

pub fn Salon.set_lifted(edit self, chair: Chair, is_lifted: Bool) {
  claim @dryers[chair] == Dryer { ..old @dryers[chair], is_lifted }
  claim differ_only_in_dryer(old self, self, chair)

  @dryers[chair].is_lifted = is_lifted
}

spec fn differ_only_in_dryer(a: Salon, b: Salon, chair: Chair) -> Bool {
  a.seating == b.seating
    and every other in 0..chair_count { other == chair or a.dryers[other] == b.dryers[other] }
}
