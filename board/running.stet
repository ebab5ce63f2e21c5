// The number of places, and which items are in the running for them.
part of board

pub fn Board.places(self) -> Size? { @cutoff?.places }

pub fn Board.set_places(edit self, places: Size?) {
  claim @places() == places and identical(self, Board { ..old self, cutoff: @cutoff })

  if edit @cutoff is some(counts) and places is some(count) {
    counts.set_places(count)
    return
  }

  items = @settled + @pending
  @cutoff = places.map(count => Cutoff.of(count, @knowledge, items))
}

pub fn Board.is_in_running(self, id: Id) -> Bool {
  claim result
    == (@has(id) and if @places() is some(places) { @ahead_of(id) < places } else { true })

  @present.has(id) and if @cutoff is some(counts) { counts.admits(id) } else { true }
}

// How many more items have to beat this one to put it out of the running.
pub fn Board.lives(self, id: Id) -> Size {
  require @has(id)
  claim (result > 0) == @is_in_running(id)

  if @cutoff is some(counts) { counts.lives(id) } else { Size.largest() }
}

pub fn Board.in_running(self) -> List<Id> {
  claim every id: Id { result.has(id) == @is_in_running(id) }

  @present.list().filter(id => @is_in_running(id))
}

pub fn Board.is_complete(self) -> Bool { not @pending.any(id => @is_in_running(id)) }

// How many settled items are in the running. They come before all those that aren't.
pub fn Board.settled_in_running(self) -> Size {
  claim result <= @settled.size and every at, id in @settled { (at < result) == @is_in_running(id) }

  proof better_is_in_running(self)
  if @cutoff is none { @settled.size } else { @settled.partition_point(id => @is_in_running(id)) }
}

pub fn Board.pending_out_of_running(self) -> Size {
  if @cutoff is none { 0 } else { @pending.count(id => not @is_in_running(id)) }
}

// The claims above are written in terms of these definitions.

// How many of the items on the board are known to beat this one.
pub spec fn Board.ahead_of(self, id: Id) -> Int { count_ahead(@knowledge, @settled + @pending, id) }

// Whether an item in the running is unknown against a settled one that's in the running too.
pub spec fn Board.can_be_asked(self, id: Id) -> Bool {
  @is_in_running(id)
    and any other in @settled { @is_in_running(other) and not @knowledge.is_known(id, other) }
}
