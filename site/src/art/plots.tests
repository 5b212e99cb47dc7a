import ../rules/town { ground_plots, plot_count }
import ./floor_plan { window_height }

const coat = Sentence { who: :mayor, deed: :bought, what: :coat }

test "every plot is in the window, and only the sky's are above the horizon" {
  expect plots.size == plot_count
  for plot in 0..plot_count {
    area = home(plot, coat).area()
    expect area.left > 0
      and area.top > 0
      and area.right < window_width
      and area.bottom < window_height
    expect (area.bottom < 300) == (plot >= ground_plots)
  }
}

test "no plot hides another" {
  for later in 0..plot_count {
    for earlier in 0..later {
      (a, b) = (home(earlier, coat).area(), home(later, coat).area())
      expect a.right < b.left or b.right < a.left or a.bottom < b.top or b.bottom < a.top
    }
  }
}
