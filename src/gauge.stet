// Measures the peaks of a run. It's told whenever a stack grows or a mask changes.
//
// A depth is counted in bytes from the top of a stack.
import ./chains { Call, Chains }
import ./depths { Depths }
import ./firmware { Context, Firmware, Pc }
import ./lines { Lines }
import ./peak { Frame, Opening, Peak, are_frames_of, bytes_on_entry }

pub type Gauge {
  pub readonly peaks: List<Peak> = [],
  // The calls behind each peak, at the same position.
  chains: Chains = Chains(),
  pub readonly depths: Depths,
}
  claim @chains.count() == @peaks.size
  claim every pub method { @follows(old self) }

// The live state of one task or handler.
pub type Trail {
  pub readonly context: Context,
  pub readonly stack: Size = 0,
  pub readonly mask: Lines = 0,
  pub readonly base: u32 = 0,  // The depth at which it started.
  calls: List<Call> = [],
  pub readonly peak: Size,  // The position of the peak for the current mask.
  peak_by_mask: Map<Lines, Size>,
}

pub fn Gauge.new(program: Firmware) -> Gauge { Gauge { depths: Depths(program) } }

// Everything starts with no lines masked, so it has that peak even if it never runs.
pub fn Gauge.track(edit self, context: Context, entry: Pc) -> Trail {
  claim @tracks(result) and result.context == context

  peak = @peaks.size
  @peaks.push(Peak { context, mask: 0, bytes: bytes_on_entry(context), pc: entry })
  @chains.add()
  Trail { context, peak, peak_by_mask: Map.of_pairs([(0, peak)]) }
}

pub fn Trail.start(edit self, stack: Size, depth: u32) {
  require not @is_in_function()

  @stack = stack
  @base = depth
}

pub fn Trail.push_call(edit self, site: Pc, depth_before: u32) {
  @calls.push(Call(site, depth_before))
}

pub fn Trail.pop_call(edit self) -> Call { @calls.pop() else panic("a function has a caller") }

pub fn Trail.is_in_function(self) -> Bool { not @calls.is_empty() }

// The depth at which the running routine's own bytes begin, after what was pushed to enter it.
pub fn Trail.frame_start(self) -> u32 {
  if @calls.last() is some(call) {
    call.depth_before + firmware.word_bytes
  } else {
    @base + bytes_on_entry(@context)
  }
}

// Notes that the instruction at `site` grew the stack. After a call, `pc` is in the callee.
pub inline fn Gauge.note_growth(edit self, edit trail: Trail, site: Pc, pc: Pc, depth: u32) {
  proved require @tracks(trail)

  claim @tracks(trail) and trail.is_same_as(old trail)
  claim trail.mask == old trail.mask and trail.peak == old trail.peak

  // A new peak has the calls that are in progress.
  claim if depth - trail.base > (old @peaks)[trail.peak].bytes {
    @peaks_now(trail, pc, depth)
  } else {
    @peaks == old @peaks
  }

  claim @keeps_other_peaks(old self, trail)

  @depths.note(trail.stack, site, depth)
  if depth - trail.base > @peaks[trail.peak].bytes { @record_peak(edit trail, pc, depth) }
}

pub fn Gauge.change_mask(edit self, edit trail: Trail, mask: Lines, pc: Pc, depth: u32) {
  proved require @tracks(trail)

  claim @tracks(trail) and trail.is_same_as(old trail) and trail.mask == mask
  claim if (old @peaks).get(trail.peak) is some(peak) and peak.bytes >= depth - trail.base {
    @peaks == old @peaks
  } else {
    @peaks_now(trail, pc, depth)
  }

  claim @keeps_other_peaks(old self, trail)

  trail.mask = mask
  trail.peak = trail.peak_by_mask.get_or_insert(mask, @peaks.size)
  is_new = trail.peak == @peaks.size
  if is_new {
    @peaks.push(Peak { context: trail.context, mask, bytes: 0, pc })
    @chains.add()
  }

  if is_new or depth - trail.base > @peaks[trail.peak].bytes { @record_peak(edit trail, pc, depth) }
}

fn Gauge.record_peak(edit self, edit trail: Trail, pc: Pc, depth: u32) {
  proved require @tracks(trail)

  claim @tracks(trail) and trail.is_same_as(old trail)
  claim trail.mask == old trail.mask and trail.peak == old trail.peak
  claim @peaks_now(trail, pc, depth)
  claim @peaks.size == old @peaks.size and @keeps_other_peaks(old self, trail)

  @chains.save(trail.peak, edit trail.calls, trail.base)
  @peaks[trail.peak] = Peak { ..@peaks[trail.peak], bytes: depth - trail.base, pc }
}

// Returns the frames behind one of this gauge's peaks, outermost first. A function's includes its
// return address.
pub fn Gauge.frames(self, peak: Peak) -> List<Frame> {
  proved require @peaks.has(peak)

  claim result.sum(frame => frame.bytes) == peak.bytes
  claim @peaks.find(peak) is some(at) and are_frames_of(result, peak, @openings(at))

  @chains.frames(@peaks.find(peak) else panic("the gauge has this peak"), peak)
}

// The rest of this file has the terms that the claims use.

// Whether this can be a later state of a gauge. A peak is only ever replaced by a higher one, and
// until then it keeps its calls.
pub spec fn Gauge.follows(self, earlier: Gauge) -> Bool {
  @chains.extends(earlier.chains)
    and earlier.peaks.size <= @peaks.size
    and every at, peak in earlier.peaks {
      @keeps_peak(earlier, at)
        or (@peaks[at].context == peak.context
          and @peaks[at].mask == peak.mask
          and @peaks[at].bytes > peak.bytes)
    }
}

// The depth at which the trail would be back at its peak for its current mask.
pub spec fn Gauge.ceiling(self, trail: Trail) -> Int {
  trail.base + if @peaks.get(trail.peak) is some(peak) { peak.bytes } else { 0 }
}

// Whether the peaks and links that a trail refers to are its own.
pub spec fn Gauge.tracks(self, trail: Trail) -> Bool {
  @is_peak_of(trail.peak, trail.context, trail.mask)
    and (every mask, at in trail.peak_by_mask { @is_peak_of(at, trail.context, mask) })
    and @chains.knows(trail.calls, trail.base)
}

spec fn Gauge.is_peak_of(self, at: Size, context: Context, mask: Lines) -> Bool {
  at < @peaks.size and @peaks[at].context == context and @peaks[at].mask == mask
}

// The calls that are in progress now, outermost first.
pub spec fn Trail.openings(self) -> [Opening] { chains.openings_of(@calls, @base) }

// The calls that are stored for the peak at this position.
pub spec fn Gauge.openings(self, at: Int) -> [Opening] { @chains.openings(at) }

// Whether the trail's peak is this moment, with the calls that are now in progress.
pub spec fn Gauge.peaks_now(self, trail: Trail, pc: Pc, depth: u32) -> Bool {
  @peaks.get(trail.peak) is some(peak)
    and peak.bytes == depth - trail.base
    and peak.pc == pc
    and @openings(trail.peak) == trail.openings()
}

// Whether noting this moment did nothing to the trail but update its links and its choice of peak.
spec fn Trail.is_same_as(self, before: Trail) -> Bool {
  @context == before.context
    and @stack == before.stack
    and @base == before.base
    and @openings() == before.openings()
}

spec fn Gauge.keeps_other_peaks(self, before: Gauge, trail: Trail) -> Bool {
  every at in 0..@peaks.size { at == trail.peak or @keeps_peak(before, at) }
}

// Whether a peak and its calls are as they were.
spec fn Gauge.keeps_peak(self, before: Gauge, at: Int) -> Bool {
  @peaks.get(at) is some(peak)
    and before.peaks.get(at) == peak
    and @openings(at) == before.openings(at)
}

// The calls that are stored for a peak stay as they were, until a higher peak replaces it.
pub proof fn calls_are_kept(earlier: Gauge, later: Gauge, at: Size) {
  require later.follows(earlier), at < earlier.peaks.size
  require later.peaks[at].bytes == earlier.peaks[at].bytes

  claim later.openings(at) == earlier.openings(at)
}
