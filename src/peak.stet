// A peak, and the frames behind it. The gauge measures peaks in a run, and paths.stet finds them on
// paths. Each of those keeps the calls behind its own peaks, and has a `frames` that lists them.
// Its callers have to prove that the peak is one of its own.
import ./firmware { Context, Pc }
import ./lines { Lines }

// The most that a task or handler used while it had this mask, and where that first happened. The
// bytes are only its own, without whatever it interrupted.
pub data Peak { context: Context, mask: Lines, bytes: Size, pc: Pc }

// `pc` is the frame's call of the next one, or for the last frame, where the peak was reached.
// It's none for the registers that the controller saves as it enters a handler.
pub data Frame { pc: Pc?, bytes: Size }

pub fn bytes_on_entry(context: Context) -> u32 {
  if context is :handler(_) { firmware.entry_bytes } else { 0 }
}

// The rest of this file has the terms that claims about frames use.

// A call, and how many bytes its task or handler had on the stack when it was made.
pub spec data Opening { site: Int, bytes_before: Int }

// Whether each routine's frame has the bytes from where it was called to where it made the next
// call, or reached the peak. A handler's saved registers come first.
pub spec fn are_frames_of(frames: [Frame], peak: Peak, calls: [Opening]) -> Bool {
  (first, saved) = if peak.context is :handler(_) { (1, 20) } else { (0, 0) }
  frames.size == first + calls.size + 1
    and (first == 0 or (frames[0].pc is none and frames[0].bytes == saved))
    and every at in 0..=calls.size {
      start = if at == 0 { saved } else { calls[at - 1].bytes_before }
      ends_at(peak, calls, at, frames[first + at].pc, start + frames[first + at].bytes)
    }
}

// Whether the routine that's `level` calls deep ends at this place and byte count.
pub spec fn ends_at(peak: Peak, calls: [Opening], level: Int, pc: Pc?, bytes: Int) -> Bool {
  pc is some(place)
    and if calls.get(level) is some(call) {
      place == call.site and bytes == call.bytes_before
    } else {
      place == peak.pc and bytes == peak.bytes
    }
}
