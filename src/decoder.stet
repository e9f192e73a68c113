// The firmware's decoder, which is the Rust crate in decoder/. decoder.rs answers the port.
import glue
import tasks
import ./routes { Ranges, Route }

pub foreign type Decoder

pub port Firmware {
  Decoder.new() -> Decoder

  // Replaces the decoder's routes with those in the blob, and returns how many there are.
  Decoder.feed(edit self, blob: [u8]) -> Size fails glue.LibraryError

  // The Rust code ignores `ranges`, which is only there for the guard.
  Decoder.route(self, index: Size, ranges: Ranges) readonly -> Route
    guarded claim ranges.allow(result)

  // Panics if the decoder has crashed, or crashes now. If it were just dropped, that would only be
  // noticed after the run had ended.
  Decoder.close(take self)
}

pub type Undecoded = refused(reason: Text) | impossible_count(Size)

// Returns the routes that the decoder finds in the blob, with none in place of each invalid one.
pub fn Decoder.decode(edit self, blob: [u8], ranges: Ranges) -> List<Route?> fails Undecoded {
  claim if succeeds {
    every answer in result {
      if answer is some(route) { ranges.allow(route) }
    }
  }

  // The answers are the decoder's own, for this blob, with none left out.
  claim if succeeds {
    last Firmware.feed(_, fed) returned count and fed == blob and count == result.size
  }

  claim if succeeds {
    every index, answer in result {
      if answer is some(route) {
        any Firmware.route(_, asked, _) returned got { asked == index and got == route }
      }
    }
  }

  // Each answer is what valid_route gave for its index, and the guard has these ranges.
  claim if succeeds {
    every index, answer in result {
      any Decoder.valid_route(_, asked, _) returned got { asked == index and got == answer }
    }
  }

  claim before Firmware.route(_, _, guarded) { guarded == ranges }

  // It only gives up on a decoder that refuses the blob, or counts more routes than it has bits.
  claim fails
    == (Firmware.feed failed _ or any Firmware.feed(_, _) returned count { count > 8 * blob.size })

  count = @feed(blob) catch e { fail Undecoded.refused(e.message) }
  if count > blob.size * 8 { fail Undecoded.impossible_count(count) }

  var answers = List<Route?>()
  for index in 0..count { answers.push(@valid_route(index, ranges)) }
  answers
}

// A route that fails the guard is a panic, and so is a panic in the Rust code. Each call is
// isolated, so that the other routes can still be checked and reported.
fn Decoder.valid_route(self, index: Size, ranges: Ranges) -> Route? {
  claim if result is some(route) { ranges.allow(route) }
  claim if result is some(route) {
    any Firmware.route(_, asked, _) returned got { asked == index and got == route }
  }

  tasks.isolated(() => some(@route(index, ranges))) catch stop {
    if stop.reason is not :panic { panic("the decoder's call was stopped: {stop}") }
    none
  }
}
