// What `set` says of the rinks that it tried.
import ./setter { Harvest, Order, Verdict }

pub fn summary(order: Order, harvest: Harvest) -> Text {
  total = order.rinks.with_commas()
  var text = "Seed {order.seed}, {total} {if order.rinks == 1 { "rink" } else { "rinks" }}:"
  for verdict in Verdict.all {
    rinks = harvest.count(verdict)
    if rinks > 0 {
      text.add("\n  {rinks.with_commas().pad_start(total.size)} {verdict.label}")
    }
  }

  text
}

// What to try when no rink was suitable.
pub fn advice(harvest: Harvest) -> LogLine {
  if harvest.count(:gave_up) > 0 {
    "try a higher --max-positions, more rinks, or a wider range of par"
  } else {
    "try more rinks, or a wider range of par"
  }
}
