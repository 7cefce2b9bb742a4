// A long list of comments that takes little of the room's memory.
//
// The runtime keeps about 50 bytes for each different Frozen that a connection holds, counts them
// as the room's, and doesn't give them back until the connection ends. So this holds its comments
// in packs, which count as one each.
import ./comment { Comment }

const pack_size = 32

type Pack = Frozen<List<Frozen<Comment>>>

pub type Packed {
  packs: List<Pack> = [],
  // The latest, which come after those.
  loose: List<Frozen<Comment>> = [],
  pub readonly size: Size = 0,
}
  claim @size == unpacked(@packs).size + @loose.size

spec fn unpacked(packs: [Pack]) -> [Frozen<Comment>] { packs.flat_map(pack => pack.value) }

pub fn Packed.new() -> Packed {
  claim result.items().is_empty()

  Packed {}
}

pub spec fn Packed.items(self) -> [Frozen<Comment>] {
  claim result.size == @size

  unpacked(@packs) + @loose
}

// Returns which pack has this place, and where in it. One past the last pack means the loose ones.
fn Packed.locate(self, place: Size) -> (Size, Size) {
  require place < @size
  claim place == unpacked(@packs[..result.0]).size + result.1
  claim result.1 < if result.0 == @packs.size { @loose.size } else { @packs[result.0].size }

  packed_count = @size - @loose.size
  if place >= packed_count { return (@packs.size, place - packed_count) }
  var rest = place
  for at, pack in @packs {
    if rest < pack.size { return (at, rest) }
    rest -= pack.size
  }

  panic("the packs have every place before the loose ones")
}

pub fn Packed.at(self, place: Size) -> Frozen<Comment> {
  claim identical(result, @items()[place])

  (pack, offset) = @locate(place)
  if pack == @packs.size { @loose[offset] } else { @packs[pack][offset] }
}

pub fn Packed.first(self) -> Frozen<Comment>? {
  if @size == 0 { none } else { @at(0) }
}

pub fn Packed.each(self, visit: fn(Comment)) {
  for pack in @packs {
    for comment in pack { visit(comment.value) }
  }

  for comment in @loose { visit(comment.value) }
}

pub fn Packed.append(edit self, comments: [Frozen<Comment>]) {
  claim identical(@items(), old @items() + comments)

  // Most comments leave as soon as they've come, so only earlier ones are packed.
  if @loose.size >= pack_size { @packs.push(Frozen.of(@loose.take())) }
  @loose.extend(comments)
  @size += comments.size
}

pub fn Packed.remove(edit self, place: Size) {
  claim identical(@items(), (old @items()).without(place))

  (pack, offset) = @locate(place)
  if pack == @packs.size {
    @loose.remove(offset)
  } else if @packs[pack].size == 1 {
    @packs.remove(pack)
  } else {
    _ = @packs[pack].edit_value(comments => comments.remove(offset))
  }

  @size -= 1
}
