// Holds a lookup's rows back, so that they're written a batch at a time.
import ./pieces { Hit, Pieces, block_size }

pub type RowBuffer {
  bytes: List<u8>,  // It only grows as it's needed, and the rows are its first `size` bytes.
  size: Size = 0,
  batch_size: Size,
  pub readonly written: ProofOnly<List<u8>> = proof_only([]),
}
  claim @size <= @bytes.size

// All the rows so far, whether or not they've been written.
pub spec fn RowBuffer.added(self) -> [u8] { @written + @bytes[..@size] }

pub fn RowBuffer.new(batch_size: Size, most_added: Size) -> RowBuffer {
  var bytes = List<u8>()
  bytes.reserve(batch_size + most_added)
  RowBuffer { bytes, batch_size }
}

pub fn RowBuffer.add_rows(edit self, pieces: Pieces, hits: [Hit], stem_row: [u8]) {
  spec before = (old self).added()
  spec row_size = pieces.listing.row_size
  claim @written == old @written
  claim @added().size == before.size + hits.size * row_size and @added()[..before.size] == before
  claim every number, hit in hits {
    every at in 0..row_size {
      @added()[before.size..].get(number * row_size + at) == pieces.joined_byte(hit, stem_row, at)
    }
  }

  end = @size + hits.size * pieces.listing.row_size
  @bytes.grow_to(end + block_size, 0)
  pieces.write_rows(hits, stem_row, edit @bytes[@size..])

  @size = end
}

pub fn RowBuffer.flush_if_full<E>(edit self, write: fn([u8]) fails E) {
  claim if succeeds { @added() == (old self).added() }

  if @size > @batch_size { @flush(write) }
}

pub fn RowBuffer.flush<E>(edit self, write: fn([u8]) fails E) {
  claim if succeeds { @written == (old self).added() and @added() == @written }

  // These tie `written` to the bytes that really are.
  claim before hand_over(rows, _) { old @written + rows == (old self).added() }
  claim if succeeds { hand_over.calls.size == Int(@written != old @written) }

  if @size == 0 { return }
  hand_over(@bytes[..@size], write)
  @written = proof_only(@written + @bytes[..@size])
  @size = 0
}

fn hand_over<E>(rows: [u8], write: fn([u8]) fails E) { write(rows) }
