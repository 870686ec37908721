// Finds how many tables of each kind it's best to take from storage. Taking them all can seat fewer
// guests, as when one more round table spoils the places of two long ones.
//
// The answer is as good as filling the room once for every set of counts up to those owned. Owning
// more only adds to those sets, so it can't seat fewer. To keep that true, a count may be skipped
// only if it's certain not to win.
import ./draft { Draft }
import ./event { Event }

// The counts of one kind that are being tried, less the tables that are already set out.
data Stock { kind: Size, fewest: Int, most: Int }

fn Stock.seats(self, event: Event) -> Int { @most * event.storage[@kind].seats }

// `seated` is the number of guests to beat.
data Best { seated: Int, draft: Draft? = none }

// The best way to fill a draft with these kinds, in this order. Returns none unless it seats more
// guests than `to_beat`.
pub fn best_filling(event: Event, start: Draft, kinds: [Size], to_beat: Int) -> Draft? {
  stocks = kinds.map(kind => Stock { kind, fewest: 0, most: event.left_in_storage(kind) })
  var best = Best { seated: to_beat }
  best.explore(event, start, stocks)
  best.draft
}

// Tries every count in the stocks, from the greatest down. Counts that lay the same lattice next
// are followed together, until they part.
fn Best.explore(edit self, event: Event, draft: Draft, stocks: [Stock]) {
  if stocks.is_empty() or draft.seats >= event.guests {
    seated = min(draft.seats, event.guests)
    if seated > @seated { self = Best { seated, draft: copy draft } }
    return
  }

  (stock, later) = (stocks[0], stocks[1..])
  if stock.most == 0 { return @explore(event, draft, later) }
  if stock.most < @fewest_to_win(event, draft, stocks) { return }

  var gaps = draft.gaps_for(event, stock.kind), most = stock.most
  while @seated < event.guests {
    least = @fewest_to_win(event, draft, stocks)
    if most < least { break }
    tables = draft.next_lattice(event, edit gaps, most)
    var fewest = max(least, min(most, gaps.most_places()))
    while fewest > least and draft.next_lattice(event, edit gaps, fewest - 1) == tables {
      fewest -= 1
    }

    if tables.is_empty() {
      @explore(event, draft, later)
    } else {
      var fuller = copy draft
      fuller.add_lattice(event, tables)
      left = Stock { ..stock, fewest: fewest - tables.size, most: most - tables.size }
      @explore(event, fuller, [left] + later)
    }

    most = fewest - 1
  }
}

// The least count in the first stock that could win, if every table in the stocks found a place.
fn Best.fewest_to_win(self, event: Event, draft: Draft, stocks: [Stock]) -> Int {
  lacking = @seated + 1 - draft.seats - stocks[1..].sum(stock => stock.seats(event))
  max(stocks[0].fewest, lacking.ceil_div(event.storage[stocks[0].kind].seats))
}
