// Writes a long text that's made in pieces, so that it's never all in memory.

const batch_size = 6

// Adds `count` pieces in order. Other cores make the next few while this one adds the last few.
// `fill` gets an empty list.
pub fn write<E>(count: Size, add: nonblocking fn([u8]) fails E, fill: pure fn(Int, edit List<u8>))
    fails E {
  var batches = List.filled(2, List.filled(batch_size, List<u8>()))
  _ = batches.pipeline(
    count.ceil_div(batch_size),
    (number, edit batch) => {
      batch.parallel_each((k, edit piece) => {
        piece.clear()
        if number * batch_size + k < count { fill(number * batch_size + k, edit piece) }
      })

      true
    },
    (_, edit batch) => for piece in batch { add(piece) },
  )
}
