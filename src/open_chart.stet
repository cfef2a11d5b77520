// The tiles of a chart that are still to be filled, and the meetings that each is made from.
import ./agenda { Agenda, Stretch, Threads }
import ./filler { Meeting }

// A tile to fill, and the meetings of narrower tiles that make some of its entries.
pub data Order { blocks: Stretch, meetings: List<Meeting> }

pub type OpenChart { pub readonly agenda: Agenda, meetings: Map<Stretch, List<Meeting>> = Map() }
  // A meeting's tile is on the agenda, so the chart isn't full while a meeting waits.
  claim every blocks, _ in @meetings { @agenda.awaits(blocks.width, blocks.start) }

// The meetings that wait for this tile to be handed out.
spec fn OpenChart.waiting_for(self, blocks: Stretch) -> [Meeting] {
  if @meetings.get(blocks) is some(found) { found } else { [] }
}

// Any other tile is only filled if a meeting calls for it.
pub fn OpenChart.new(first_tiles: [Stretch], threads: Threads) -> OpenChart {
  claim result.agenda.held == 0
  claim every blocks in first_tiles { result.agenda.awaits(blocks.width, blocks.start) }

  var agenda = Agenda(threads)
  for blocks in first_tiles { agenda.add(blocks) }
  OpenChart { agenda }
}

// Returns some tiles to fill, or none if the chart is full.
pub fn OpenChart.next(edit self) -> List<Order>? {
  require not @agenda.must_wait()
  claim (result is none) == (old @agenda).is_finished()
  claim @agenda.held == old @agenda.held + Int(result is not none)
  claim if result is none { (old @meetings).is_empty() }

  // A tile that leaves the agenda is in one order, with all its meetings. The others keep theirs.
  claim if result is some(orders) {
    (every order in orders {
      order.meetings == (old self).waiting_for(order.blocks)
        and @waiting_for(order.blocks).is_empty()
    })
      and (every j in 0..orders.size, i in 0..j { orders[i].blocks != orders[j].blocks })
      and every blocks: Stretch {
        if any order in orders { order.blocks == blocks } {
          (old @agenda).awaits(blocks.width, blocks.start)
            and not @agenda.awaits(blocks.width, blocks.start)
        } else {
          @agenda.awaits(blocks.width, blocks.start)
              == (old @agenda).awaits(blocks.width, blocks.start)
            and @waiting_for(blocks) == (old self).waiting_for(blocks)
        }
      }
  }

  prove if not @meetings.is_empty() {
    @agenda.awaits(@meetings.key_at(0).width, @meetings.key_at(0).start)
  }

  :work(batch) = @agenda.next() else return none
  var orders = List<Order>()
  for done, start in batch.starts {
    invariant orders.size == done
    invariant every i in 0..done {
      orders[i].blocks == Stretch { start: batch.starts[i], width: batch.width }
        and orders[i].meetings == (old self).waiting_for(orders[i].blocks)
    }

    invariant every each: Stretch {
      @meetings.get(each)
        == if each.width == batch.width and batch.starts[..done].has(each.start) {
          none
        } else {
          (old @meetings).get(each)
        }
    }

    blocks = Stretch { start, width: batch.width }
    orders.push(Order { blocks, meetings: @meetings.swap_remove(blocks) else [] })
  }

  orders
}

// Ends a batch of orders, whose tiles had these meetings when they were filed.
pub fn OpenChart.finish(edit self, take found: List<Meeting>) {
  claim @agenda.held == old @agenda.held - 1

  // Each meeting is kept once, for the tile that it spans.
  claim every blocks: Stretch {
    @waiting_for(blocks)
      == (old self).waiting_for(blocks) + (old found).filter(meeting => meeting.spans(blocks))
  }

  @agenda.finish(found.map(meeting => meeting.blocks()))
  prove every meeting in found {
    @agenda.awaits(meeting.blocks().width, meeting.blocks().start)
  }

  for done, meeting in take found {
    invariant every blocks, _ in @meetings { @agenda.awaits(blocks.width, blocks.start) }
    invariant every blocks: Stretch {
      @waiting_for(blocks)
        == (old self).waiting_for(blocks) + (old found)[..done].filter(each => each.spans(blocks))
    }

    @meetings.get_or_insert(meeting.blocks(), []).push(meeting)
  }
}
