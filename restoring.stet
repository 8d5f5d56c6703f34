// Makes a filter from its save, all at once or a piece at a time.

part of recently_seen

pub type RestoreRefusal = save_format.RestoreRefusal

// Returns the filter that was saved, and its bookmark. The filter allocates at most `max_bytes`.
pub fn Filter.restore(saved: [u8], max_bytes: Int) -> (Filter, List<u8>) fails RestoreRefusal {
  // It only accepts the very bytes that the filter it returns would be saved as, in their version.
  claim if succeeds {
    result.0.bytes() <= max_bytes and result.0.is_saved_in_some_version(saved, result.1)
  }

  claim every filter: Filter {
    every bookmark: [u8] {
      if filter.is_saved_in_some_version(saved, bookmark) {
        least = filter.bytes()
        if least <= max_bytes { succeeds } else { fails :needs_more_memory(least) }
      }
    }
  }

  // The size is known here, so no memory is taken for a ring that isn't there.
  if save_format.read_header(saved, max_bytes).save_size() != saved.size { fail :damaged }

  var restorer = Restorer.new(max_bytes)
  restorer.add(saved)
  restorer.finish()
}

// Takes a save a piece at a time, and only gives the filter once it has checked the whole. It's
// unique so that a ring is never copied by accident.
//
//     var restorer = Restorer.new(max_bytes: 8_000_000)
//     for piece in pieces { restorer.add(piece) }
//     var (seen, bookmark) = restorer.finish()
pub unique type Restorer {
  pub readonly max_bytes: Int,
  stage: Stage,
  // All of the pieces so far, joined. Only proofs have this.
  pub readonly given: ProofOnly<List<u8>> = proof_only([]),
}
  claim @stage.follows(@given, @max_bytes)

type PartOfHeader = List<u8> where it.size < save_format.header_size
type Stage = in_header(PartOfHeader) | in_body(Body) | refused(RestoreRefusal)

pub fn Restorer.new(max_bytes: Int) -> Restorer {
  claim result.max_bytes == max_bytes and result.given.size == 0

  Restorer { max_bytes, stage: :in_header([]) }
}

// Takes the save's next bytes. After a refusal, every later call is refused in the same way.
pub fn Restorer.add(edit self, piece: [u8]) fails RestoreRefusal {
  claim @max_bytes == old @max_bytes and @given == old @given + piece

  // It never refuses the start of a save that fits.
  claim every filter: Filter {
    every bookmark: [u8] {
      every rest: [u8] {
        if filter.is_saved_in_some_version(@given + rest, bookmark)
            and filter.bytes() <= @max_bytes {
          succeeds
        }
      }
    }
  }

  earlier = @given
  @given = proof_only(@given + piece)
  @stage.add(piece, @max_bytes, earlier) catch refusal {
    @stage = :refused(refusal)
    fail refusal
  }
}

fn Stage.add(edit self, piece: [u8], max_bytes: Int, earlier: ProofOnly<List<u8>>)
    fails RestoreRefusal {
  proved require @follows(earlier, max_bytes)
  claim if succeeds { @follows(earlier + piece, max_bytes) }
  claim if fails refusal { is_fair(refusal, earlier + piece, max_bytes) }

  prove every a: Header {
    every b: Header {
      if a.begins(earlier + piece) and b.begins(earlier + piece) { a == b }
    }
  } by {
    save_format.only_one_header(a, b, earlier + piece)
  }

  match edit self {
    :in_header(start) => {
      used = min(piece.size, save_format.header_size - start.size)
      bytes = start + piece[..used]
      if bytes.size < save_format.header_size {
        self = :in_header(bytes)
        return
      }

      prove every header: Header { header.begins(earlier + piece) == header.begins(bytes) }
      header = save_format.read_header(bytes, max_bytes)
      proof save_format.header_is_its_fields(header, bytes)
      var body = Body.new(header, save_format.header_checksum(bytes))
      body.add(piece[used..])
      self = :in_body(body)
    }
    :in_body(body) => body.add(piece)
    :refused(refusal) => fail refusal
  }
}

// Says that there are no more bytes, and returns the filter and its bookmark.
pub fn Restorer.finish(take self) -> (Filter, List<u8>) fails RestoreRefusal {
  // These are the claims of `Filter.restore`, however the bytes were cut.
  claim if succeeds {
    result.0.bytes() <= @max_bytes and result.0.is_saved_in_some_version(@given, result.1)
  }

  claim every filter: Filter {
    every bookmark: [u8] {
      if filter.is_saved_in_some_version(@given, bookmark) {
        least = filter.bytes()
        if least <= @max_bytes { succeeds } else { fails :needs_more_memory(least) }
      }
    }
  } by {
    if @stage is :in_body(body) {
      save_format.only_one_header(
        body.header,
        filter.header(version_in(@given), bookmark.size),
        @given,
      )
    }
  }

  Restorer { max_bytes, stage, .. } = take self
  match take stage {
    :in_header(bytes) => {
      // It was cut short, unless its first bytes show that it's something else.
      _ = save_format.read_header(bytes, max_bytes)
      fail :damaged
    }
    :in_body(body) => {
      header = body.header
      (saved, bookmark) = body.finish()
      proof ring.holds_what_was_restored(saved)
      filter = Filter {
        window: header.window,
        seed: header.seed,
        restored: proof_only(saved.words),
        ring: saved,
      }

      (filter, bookmark)
    }
    :refused(refusal) => fail refusal
  }
}

// Whether a restore can be at this stage after these bytes.
spec fn Stage.follows(self, given: [u8], max_bytes: Int) -> Bool {
  match self {
    :in_header(bytes) => bytes == given
    :in_body(body) => body.header.begins(given)
      and body.header.shape.bytes() <= max_bytes
      and body.given == given[save_format.header_size..]
    :refused(refusal) => is_fair(refusal, given, max_bytes)
  }
}

// Before the end, bytes with a sound header are only refused for their memory or their length.
spec fn is_fair(refusal: RestoreRefusal, given: [u8], max_bytes: Int) -> Bool {
  given.size >= save_format.header_size and every header: Header {
    if header.begins(given) {
      if header.shape.bytes() > max_bytes {
        refusal == :needs_more_memory(header.shape.bytes())
      } else {
        refusal == :damaged and given.size > header.save_size()
      }
    }
  }
}
