// Words that sound alike in the singular but not in the plural, from end to end.
import test_tabs { BrowserTab, becomes_true, css }
import ./rules/salon { Blast, Salon }
import ./rules/sentence { Sentence }
import ./saves { old_story, plots_pinned, plots_taken, veras_rosette }
import ./visits { click_on, goats, granted, open_salon, street, take_up, tell, wait_for_last_chair }

with test_tabs

const mice = "The wig has squashed two speedy mice."

fn turn_to_gale(tab: BrowserTab, chair: Int) {
  for _ in Int(Salon().dryers[chair - 1].blast)..Int(Blast.gale) { click_on(tab, :dial, chair) }
}

// Tells the wish, and traces what comes true.
fn blame_for(tab: BrowserTab, ending: Str) -> List<Text> {
  tell(tab)
  expect street(tab)[0] == ending
  tab.click(ending)
  blame = tab.texts(css(".blame"))
  tab.click("Close")
  blame
}

test "Lola passes houses on as they are, but takes mice for moose" {
  set_time_limit(180s)
  tab = open_salon()
  tab.click("Hurry")
  take_up(tab, "Granny Pearl")
  for chair in [22, 26] { turn_to_gale(tab, chair) }
  blame = blame_for(tab, "The wig has squashed two speedy houses.")
  expect blame.has("Beryl misheard “mouse” as “house”")
  expect not blame.any(line => line.starts_with("Lola"))
  click_on(tab, :hood, 6)
  expect blame_for(tab, "The wig has squashed two speedy moose.")
    .has("Lola misheard “mice” as “moose”")
}

test "one goose is still taken for a moose, which grants the Vicar's wish" {
  set_time_limit(120s)
  tab = open_salon()
  tab.click("Hurry")
  take_up(tab, "The Vicar")
  turn_to_gale(tab, 36)
  expect blame_for(tab, "The big cat has wed a moose.").has("Dot misheard “goose” as “moose”")
  expect tab.texts(css("#note")) == ["Bravo! The wish is granted."]
}

// Vera's goats and some pinned mice, from a release that let Lola take houses for them.
fn older_town() -> Text {
  veras = old_story(Sentence { who: :mayor, deed: :bought, what: :coat }, (teller, said) => {
    match teller {
      :dot => Sentence { ..said, what: :goat }
      :major => Sentence { ..said, amount: :two }
      :gloria => Sentence { ..said, amount: :three }
      :hyperbola => Sentence { ..said, amount: :five }
      :patel => Sentence { ..said, amount: :nine }
      :bunty => Sentence { ..said, who: :bear }
      else => said
    }
  })

  pearls = old_story(Sentence { who: :pig, deed: :washed, what: :mouse }, (teller, said) => {
    match teller {
      :beryl => Sentence { ..said, what: :house }
      :vicar => Sentence { ..said, who: :wig }
      :hyperbola => Sentence { ..said, pace: :speedy }
      :patel => Sentence { ..said, amount: :two }
      :lola => Sentence { ..said, what: :mouse }
      :norma => Sentence { ..said, deed: :squashed }
      else => said
    }
  })

  """
    \{"happenings":[\{"plot":0,"story":{veras},"serial":1,"is_pinned":false},
    \{"plot":1,"story":{pearls},"serial":2,"is_pinned":true}],"last_serial":2}
    """
}

test "a town that was saved with mice for houses keeps everything, and can talk about them" {
  set_time_limit(180s)
  tab = open_salon()
  tab.store(:local, "town", older_town())
  tab.store(:local, "rosettes", veras_rosette())
  tab.reload()
  expect street(tab) == [mice, goats] and tab.texts(css(".pin")) == ["Unpin it", "Pin it"]
  tab.click(mice)
  expect tab.texts(css(".blame"))[1] == "Lola misheard “houses” as “mice”"
  expect tab.texts(css("#truth")) == ["The dull truth: The pig has washed a mouse."]

  tab.click("Get them talking")
  tab.click("Hurry")
  wait_for_last_chair(tab)
  tab.reload()
  expect street(tab)[1..] == [mice, goats]
  expect plots_taken(tab).size == 3 and plots_taken(tab)[..2] == [0, 1] and plots_pinned(tab) == [1]
  tab.click(css(".happenings li:first-child .entry"))
  expect tab.texts(css(".blame")).has("Lola misheard “houses” as “mice”")
  tab.click("Close")
  expect granted(tab) == "1 of 12"
}
