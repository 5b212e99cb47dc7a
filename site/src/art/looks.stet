// How each customer looks.
import ../rules/customers { Customer }
import ./hairdos { Hairdo }
import ./sketch { Ink }

pub type Accessory = earrings | pearls | spectacles | moustache | boa

pub data Look { hairdo: Hairdo, hair: Ink, skin: Ink, cape: Ink, accessory: Accessory }

fn Look.new(hairdo: Hairdo, hair: Ink, skin: Ink, cape: Ink, accessory: Accessory) -> Look {
  Look { hairdo, hair, skin, cape, accessory }
}

pub table look_of(customer: Customer) -> Look {
  :pring     => Look(:beehive, :lilac, :peach, :green, :spectacles)
  :dot       => Look(:curlers, :orange, :peach, :blue, :earrings)
  :major     => Look(:tufts, :white, :peach, :green, :moustache)
  :okafor    => Look(:perm, :slate, :brown, :white, :spectacles)
  :fifi      => Look(:soft_serve, :pink, :peach, :yellow, :pearls)
  :beryl     => Look(:flip, :gold, :peach, :teal, :spectacles)
  :singh     => Look(:quiff, :slate, :tan, :orange, :moustache)
  :maud      => Look(:topknots, :grey, :peach, :lime, :pearls)
  :zaza      => Look(:spikes, :lime, :brown, :pink, :earrings)
  :chen      => Look(:beehive, :purple, :peach, :red, :earrings)
  :vicar     => Look(:tufts, :grey, :peach, :slate, :spectacles)
  :gloria    => Look(:perm, :red, :tan, :aqua, :earrings)
  :enid      => Look(:curlers, :lilac, :peach, :yellow, :spectacles)
  :rocco     => Look(:quiff, :blue, :tan, :white, :moustache)
  :plum      => Look(:ringlets, :purple, :peach, :mint, :pearls)
  :winnie    => Look(:topknots, :orange, :brown, :aqua, :earrings)
  :duchess   => Look(:soft_serve, :white, :peach, :blue, :pearls)
  :mabel     => Look(:perm, :aqua, :brown, :orange, :earrings)
  :tiny      => Look(:spikes, :orange, :peach, :green, :moustache)
  :hyperbola => Look(:beehive, :red, :peach, :gold, :boa)
  :olive     => Look(:flip, :green, :tan, :pink, :spectacles)
  :patel     => Look(:topknots, :slate, :tan, :lime, :earrings)
  :cyril     => Look(:tufts, :orange, :peach, :aqua, :spectacles)
  :bunty     => Look(:ringlets, :yellow, :peach, :red, :earrings)
  :agnes     => Look(:beehive, :grey, :brown, :teal, :spectacles)
  :lola      => Look(:flip, :wine, :tan, :yellow, :earrings)
  :boris     => Look(:spikes, :white, :peach, :slate, :moustache)
  :peg       => Look(:curlers, :pink, :brown, :mint, :pearls)
  :nesta     => Look(:perm, :gold, :peach, :blue, :spectacles)
  :amelia    => Look(:quiff, :red, :peach, :tan, :earrings)
  :ida       => Look(:soft_serve, :mint, :brown, :pink, :pearls)
  :quill     => Look(:ringlets, :brown, :peach, :lime, :moustache)
  :coco      => Look(:beehive, :yellow, :brown, :white, :pearls)
  :hattie    => Look(:topknots, :pink, :peach, :green, :spectacles)
  :yuki      => Look(:spikes, :blue, :peach, :yellow, :earrings)
  :norma     => Look(:curlers, :brown, :tan, :orange, :pearls)
  :gert      => Look(:perm, :lime, :peach, :red, :earrings)
  :dash      => Look(:flip, :orange, :brown, :aqua, :earrings)
  :pearl     => Look(:soft_serve, :lilac, :tan, :mint, :spectacles)
  :vera      => Look(:ringlets, :teal, :peach, :pink, :earrings)
}
