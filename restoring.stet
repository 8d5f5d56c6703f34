// Makes a filter from its save, all at once or a piece at a time.

part of recently_seen

pub type RestoreRefusal = save_format.RestoreRefusal

// Returns the filter that was saved, and its bookmark. The filter allocates at most `max_bytes`.
pub fn Filter.restore(saved: [u8], max_bytes: Int) -> (Filter, List<u8>) fails RestoreRefusal {
  // The size is known here, so no memory is taken for a ring that isn't there.
  if save_format.read_header(saved, max_bytes).save_size() != saved.size { fail :damaged }

  var restorer = Restorer.new(max_bytes)
  restorer.add(saved)
  restorer.finish()
}

// Takes a save a piece at a time, and only gives the filter once it has checked the whole. It's
// unique so that a ring is never copied by accident.
//
//     var restorer = Restorer.new(max_bytes: 8_000_000)
//     for piece in pieces { restorer.add(piece) }
//     var (seen, bookmark) = restorer.finish()
pub unique type Restorer { max_bytes: Int, stage: Stage }

type PartOfHeader = List<u8> where it.size < save_format.header_size
type Stage = in_header(PartOfHeader) | in_body(Body) | refused(RestoreRefusal)

pub fn Restorer.new(max_bytes: Int) -> Restorer { Restorer { max_bytes, stage: :in_header([]) } }

// Takes the save's next bytes. After a refusal, every later call is refused in the same way.
pub fn Restorer.add(edit self, piece: [u8]) fails RestoreRefusal {
  @stage.add(piece, @max_bytes) catch refusal {
    @stage = :refused(refusal)
    fail refusal
  }
}

fn Stage.add(edit self, piece: [u8], max_bytes: Int) fails RestoreRefusal {
  match edit self {
    :in_header(start) => {
      used = min(piece.size, save_format.header_size - start.size)
      bytes = start + piece[..used]
      if bytes.size < save_format.header_size {
        self = :in_header(bytes)
        return
      }

      header = save_format.read_header(bytes, max_bytes)
      var body = Body.new(header, save_format.header_checksum(bytes))
      body.add(piece[used..])
      self = :in_body(body)
    }
    :in_body(body) => body.add(piece)
    :refused(refusal) => fail refusal
  }
}

// Says that there are no more bytes, and returns the filter and its bookmark.
pub fn Restorer.finish(take self) -> (Filter, List<u8>) fails RestoreRefusal {
  Restorer { max_bytes, stage } = take self
  match take stage {
    :in_header(bytes) => {
      // It was cut short, unless its first bytes show that it's something else.
      _ = save_format.read_header(bytes, max_bytes)
      fail :damaged
    }
    :in_body(body) => {
      header = body.header
      (saved, bookmark) = body.finish()
      proof ring.holds_what_was_restored(saved)
      filter = Filter {
        window: header.window,
        seed: header.seed,
        restored: proof_only(saved.words),
        ring: saved,
      }

      (filter, bookmark)
    }
    :refused(refusal) => fail refusal
  }
}
