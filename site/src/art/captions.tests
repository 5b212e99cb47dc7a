import ../rules/salon { chair_count }
import ../rules/town { plot_count }
import ./plots { close_up }

test "from any chair, the bubble is clear of a close-up without leaving the salon" {
  plan = each(FloorPlan.horseshoe, :stacked)
  coat = Sentence { who: :mayor, deed: :bought, what: :coat }
  for plot in 0..plot_count {
    area = close_up(plot, coat).area().moved(plan.window().left, plan.window().top)
    for chair in 0..chair_count {
      Point { x, y } = bubble_spot(plan, chair)
      expect x + 135 < area.left
        or x - 135 > area.right
        or y + 95 < area.top
        or y - 95 > area.bottom
      expect 140 < x < plan.width - 140 and y > 100
    }
  }
}
