// A doodle for every noun. The compiler refuses a noun that hasn't got one.
import ../rules/words { Noun }
import ./animals
import ./faces { googly_face }
import ./folk
import ./sketch { Sketch, both_sides, line, placed }
import ./things

pub table doodle(noun: Noun) -> Sketch {
  :mayor  => folk.mayor()
  :knight => folk.knight()
  :vet    => folk.vet()
  :nun    => folk.nun()
  :cook   => folk.cook()
  :witch  => folk.witch()
  :ghost  => folk.ghost()
  :bear   => animals.bear()
  :hare   => animals.hare()
  :goat   => animals.goat()
  :newt   => animals.newt()
  :bat    => animals.bat()
  :cat    => animals.cat()
  :snake  => animals.snake()
  :snail  => animals.snail()
  :whale  => animals.whale()
  :moose  => animals.moose()
  :goose  => animals.goose()
  :mouse  => animals.mouse()
  :pig    => animals.pig()
  :pear   => things.pear()
  :chair  => things.chair()
  :coat   => things.coat()
  :boat   => things.boat()
  :boot   => things.boot()
  :hat    => things.hat()
  :kite   => things.kite()
  :net    => things.net()
  :jet    => things.jet()
  :bun    => things.bun()
  :sun    => things.sun()
  :bone   => things.bone()
  :cone   => things.cone()
  :book   => things.book()
  :cake   => things.cake()
  :spoon  => things.spoon()
  :moon   => things.moon()
  :house  => things.house()
  :wig    => things.wig()
  :watch  => things.watch()
}

// A thing needs a face and legs before it can do a deed.
pub fn doer(noun: Noun) -> Sketch {
  face = borrowed_face(noun)
  if face.is_empty() { return doodle(noun) }
  both_sides([line([5, -38, 10, 0, 21, 0])]) + placed(doodle(noun) + face, 0, -15, scale: 0.87)
}

table borrowed_face(noun: Noun) -> Sketch {
  :chair or :spoon or :wig => googly_face(0, -79)
  :coat or :hat or :sun or :cone or :watch or :cake or :book or :house => googly_face(0, -58)
  :pear                    => googly_face(0, -42)
  :bun or :bone            => googly_face(0, -37)
  :boat                    => googly_face(0, -28)
  :boot                    => googly_face(-12, -62)
  :moon                    => googly_face(-20, -56)
  :kite or :net            => googly_face(10, -64)
  :jet                     => googly_face(30, -50)
  else                     => []
}
