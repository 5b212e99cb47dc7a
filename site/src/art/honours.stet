// What a granted wish brings.
import ./sketch { Sketch, ball, both_sides, patch, puff, star }

pub fn rosette() -> Sketch {
  ribbons = both_sides([patch(:blue, [1, 6, 13, 4, 20, 36, 11, 30, 5, 38])])
  (ribbons + [puff(:blue, 0, 0, 21, 21), ball(:white, 0, 0, 12)]).map(
    mark => mark.edged(:black, width: 3)
  ) + [star(:gold, 0, 0, 10).bare()]
}
