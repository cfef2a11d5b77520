// Some of a lattice's words, filed by the place that each leads to. The lattice itself only lists
// the words that leave a vertex.

// A word that comes from `origin`. `earlier` is the one before it that has the same destination.
pub data Arrival { origin: u32, categories: u32, earlier: Link }

pub type Link = u32

const no_link = u32.max_value()

pub type Arrivals { list: List<Arrival> = [], latest: List<Link> }

pub fn Arrivals.new(destinations: Size) -> Arrivals {
  Arrivals { latest: List.filled(destinations, no_link) }
}

pub inline fn Arrivals.clear(edit self) {
  @list.clear()
  @latest.fill(no_link)
}

pub inline fn Arrivals.add(edit self, origin: u32, destination: Int, categories: u32) {
  earlier = replace(edit @latest[destination], u32(@list.size))
  @list.push(Arrival { origin, categories, earlier })
}

// Returns the link to a destination's words, to pass to `follow`. It borrows nothing, so the owner
// of the arrivals can change while they're read.
pub inline fn Arrivals.at(self, destination: Int) -> Link { @latest[destination] }

// Returns the word that a link leads to, and moves the link on.
pub inline fn Arrivals.follow(self, edit link: Link) -> Arrival? {
  if link == no_link { return none }
  word = @list[link]
  link = word.earlier
  word
}
