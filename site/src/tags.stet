// Which changes are shown on the tags that customers wear.
import ./rules/story { Link }

// `now` is the telling that the salon is showing.
pub fn tagged(links: [Link], now: Link) -> List<Link> {
  claim every tag in result { links.has(tag) and is_change_on_trip(tag, now) }

  // No tag hides another.
  claim every later in 0..result.size {
    every earlier in 0..later { result[earlier].teller != result[later].teller }
  }

  // Whoever has changed the story on this trip wears her change that's nearest to this telling.
  claim every link in links {
    if is_change_on_trip(link, now) {
      result.any(tag => tag.teller == link.teller and apart(tag, now) <= apart(link, now))
    }
  }

  // Someone who is moved along the row can change a story more than once.
  var tags = List<Link>()
  for link in links {
    if not is_change_on_trip(link, now) { continue }
    match tags.find_where(tag => tag.teller == link.teller) {
      none => tags.push(link)
      some(worn) => if apart(link, now) < apart(tags[worn], now) { tags[worn] = link }
    }
  }

  tags
}

fn is_change_on_trip(link: Link, now: Link) -> Bool {
  link.told != link.said and link.trip() == now.trip()
}

fn apart(a: Link, b: Link) -> Int { (a.at - b.at).abs() }
