// Fills the chart on several threads. All that they share and change is here: one agenda behind a
// lock, and a stripe of the chart for each block, each behind its own. No thread holds two locks,
// or multiplies counts while it holds one.
import cores
import tasks
import ./agenda { Agenda, Pace, Stretch }
import ./chart { Chart, Junction }
import ./filler { Filler, Meeting, Sources }
import ./grammar { Side }
import ./line { Line }
import ./plan { Plan }
import ./tile { Tile }

// The block picks the stripe.
port Stripes {
  file_within(block: Int, take tile: Frozen<Tile>)
  within(block: Int) -> Frozen<Tile>
  file(block: Int, side: Side, tile: Frozen<Tile>) -> List<Meeting>
}

locked type Stripe { junction: Junction = Junction() }

Stripe is Stripes {
  fn file_within(edit self, _block: Int, take tile: Frozen<Tile>) { @junction.file_within(tile) }

  fn within(self, _block: Int) -> Frozen<Tile> {
    @junction.within else panic("the narrowest tiles are filled first")
  }

  fn file(edit self, _block: Int, side: Side, tile: Frozen<Tile>) -> List<Meeting> {
    @junction.file(side, tile)
  }
}

// A tile to fill, and the meetings of narrower tiles that make some of its entries.
data Order { blocks: Stretch, meetings: List<Meeting> }

port Work {
  next() -> List<Order>?  // none if the caller has to wait, and empty at the end
  finish(take found: List<Meeting>)
}

locked type SharedAgenda {
  agenda: Agenda,
  meetings: Map<Stretch, List<Meeting>> = Map(),
  changed: tasks.Notify,
}

SharedAgenda is Work {
  // A thread only waits while another holds work. The last to finish always asks again, so it's
  // the one that opens the next width or finds the end, and it wakes the others.
  fn next(edit self) -> List<Order>? {
    was_empty = @agenda.ready.is_empty()
    turn = @agenda.next()
    if turn is :finished or (was_empty and not @agenda.ready.is_empty()) { @changed.wake_all() }
    match turn {
      :wait => none
      :finished => []
      :work(batch) => batch.starts.map(start => {
        blocks = Stretch { start, width: batch.width }
        Order { blocks, meetings: @meetings.swap_remove(blocks) else [] }
      })
    }
  }

  fn finish(edit self, take found: List<Meeting>) {
    @agenda.finish(found.map(meeting => meeting.blocks()))
    for meeting in take found { @meetings.get_or_insert(meeting.blocks(), []).push(meeting) }
  }
}

pub fn parse(line: Line, plan: Plan, pace: Pace) -> Chart {
  changed = tasks.Notify.new()
  var shared = SharedAgenda { agenda: Agenda(pace), changed }
  for blocks in line.tiles_with_words() { shared.agenda.add(blocks) }

  var stripes = List.filled_by(line.block_count(), _ => Stripe {})
  with Work = edit shared, Stripes = edit stripes {
    cores.each(min(pace.threads, line.block_count()), _ => {
      var filler = Filler(plan)
      while changed.wait_for_item(() => Work.next()) is :ok(orders) and not orders.is_empty() {
        var found = List<Meeting>()
        for order in orders { fill(order, line, plan, edit filler, edit found) }
        Work.finish(found)
      }
    })
  }

  // A canceled thread stops asking for work, and a partial chart would give a wrong count.
  if not shared.agenda.is_finished() { panic("nothing cancels a parse") }

  var junctions = List<Junction>()
  for stripe in take stripes { junctions.push(take stripe.junction) }
  Chart { junctions }
}

// Fills a tile and files it. Adds its meetings with the tiles that were there before to `found`.
fn fill(order: Order, line: Line, plan: Plan, edit filler: Filler, edit found: List<Meeting>) {
  (blocks, first, last) = (order.blocks, order.blocks.start, order.blocks.last())
  if blocks.width == 1 {
    Stripes.file_within(first, Frozen.of(filler.fill(line, plan, blocks, none)))
    return
  }

  sources = Sources {
    first: Stripes.within(first),
    last: Stripes.within(last),
    meetings: order.meetings,
  }

  tile = Frozen.of(filler.fill(line, plan, blocks, sources))
  if tile.counts.is_empty() and tile.pairs == 0 { return }
  found.append(Stripes.file(last, :end, tile))
  found.append(Stripes.file(first, :start, tile))
}
