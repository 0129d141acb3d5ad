// Records how deep the stack gets, for each task or handler and for each instruction.
//
// A depth is counted in bytes from the top of a stack. A peak's bytes are only those of its own
// task or handler, without whatever that interrupted.
import ./depths { Depths }
import ./firmware { Context, Firmware, Pc }
import ./lines { Lines }

part proofs/gauge

// The most that a task or handler used while it had this mask, and where that first happened.
pub data Peak { context: Context, mask: Lines, bytes: Size, pc: Pc, call: LinkId? = none }

// `pc` is the frame's call of the next one, or for the last frame, where the peak was reached.
// It's none for the registers that the controller saves as it enters a handler.
pub data Frame { pc: Pc?, bytes: Size }

// A call that was in progress at some peak. Each chain of calls is stored once, so recording a peak
// costs no more than the calls that were made since the last. Now and then, those that no peak has
// any more are swept away, and the rest get new ids.
pub type LinkId = index of Gauge.links
data Link { caller: LinkId?, site: Pc, bytes_before: u32 }

pub type Gauge {
  pub readonly peaks: List<Peak> = [],
  links: List<Link> = [],
  link_ids: Map<Link, LinkId> = Map(),
  sweeps: Size = 0,
  links_kept: Size = 0,  // How many the last sweep left.
  pub readonly depths: Depths,
}
  claim every at, link in @links { comes_before(link.caller, at) }
  claim every peak in @peaks { comes_before(peak.call, @links.size) }
  claim every link, id in @link_ids { Int(id) < @links.size and @links[id] == link }
  claim every method { @extends(old self) }
  claim every pub method { @follows(old self) }

// A call that's in progress. `link` is set once a peak has needed it.
pub data Call { site: Pc, depth_before: u32, link: LinkId? = none }

// The live state of one task or handler.
pub type Trail {
  pub readonly context: Context,
  pub readonly stack: Size = 0,
  pub readonly mask: Lines = 0,
  pub readonly base: u32 = 0,  // The depth at which it started.
  calls: List<Call> = [],
  sweeps: Size = 0,         // The calls' links only count while the gauge has had this many.
  pub readonly peak: Size,  // The position of the peak for the current mask.
  peak_by_mask: Map<Lines, Size>,
}

pub fn Gauge.new(program: Firmware) -> Gauge { Gauge { depths: Depths(program) } }

pub fn bytes_on_entry(context: Context) -> u32 {
  if context is :handler(_) { firmware.entry_bytes } else { 0 }
}

// Everything starts with no lines masked, so it has that peak even if it never runs.
pub fn Gauge.track(edit self, context: Context, entry: Pc) -> Trail {
  claim @tracks(result) and result.context == context

  peak = @peaks.size
  @peaks.push(Peak { context, mask: 0, bytes: bytes_on_entry(context), pc: entry })
  Trail { context, peak, peak_by_mask: Map.of_pairs([(0, peak)]) }
}

pub fn Trail.start(edit self, stack: Size, depth: u32) {
  require not @is_in_function()

  @stack = stack
  @base = depth
}

pub fn Trail.push_call(edit self, site: Pc, depth_before: u32) {
  @calls.push(Call { site, depth_before })
}

pub fn Trail.pop_call(edit self) -> Call { @calls.pop() else panic("a function has a caller") }

pub fn Trail.is_in_function(self) -> Bool { not @calls.is_empty() }

// The depth at which the running routine's own bytes begin, after what was pushed to enter it.
pub fn Trail.frame_start(self) -> u32 {
  if @calls.last() is some(call) {
    call.depth_before + firmware.word_bytes
  } else {
    @base + bytes_on_entry(@context)
  }
}

// Notes that the instruction at `site` grew the stack. After a call, `pc` is in the callee.
pub inline fn Gauge.note_growth(edit self, edit trail: Trail, site: Pc, pc: Pc, depth: u32) {
  proved require @tracks(trail)

  claim @tracks(trail) and trail.is_same_as(old trail)
  claim trail.mask == old trail.mask and trail.peak == old trail.peak

  // A new peak has the calls that are in progress.
  claim if depth - trail.base > (old @peaks)[trail.peak].bytes {
    @peaks_now(trail, pc, depth)
  } else {
    @peaks == old @peaks
  }

  claim @keeps_other_peaks(old self, trail)

  @depths.note(trail.stack, site, depth)
  if depth - trail.base > @peaks[trail.peak].bytes { @record_peak(edit trail, pc, depth) }
}

pub fn Gauge.change_mask(edit self, edit trail: Trail, mask: Lines, pc: Pc, depth: u32) {
  proved require @tracks(trail)

  claim @tracks(trail) and trail.is_same_as(old trail) and trail.mask == mask
  claim if (old @peaks).get(trail.peak) is some(peak) and peak.bytes >= depth - trail.base {
    @peaks == old @peaks
  } else {
    @peaks_now(trail, pc, depth)
  }

  claim @keeps_other_peaks(old self, trail)

  trail.mask = mask
  trail.peak = trail.peak_by_mask.get_or_insert(mask, @peaks.size)
  is_new = trail.peak == @peaks.size
  if is_new {
    @peaks.push(Peak { context: trail.context, mask, bytes: 0, pc })
  }

  if is_new or depth - trail.base > @peaks[trail.peak].bytes { @record_peak(edit trail, pc, depth) }
}

fn Gauge.record_peak(edit self, edit trail: Trail, pc: Pc, depth: u32) {
  proved require @tracks(trail)

  claim @tracks(trail) and trail.is_same_as(old trail)
  claim trail.mask == old trail.mask and trail.peak == old trail.peak
  claim @peaks_now(trail, pc, depth)
  claim @peaks.size == old @peaks.size and @keeps_other_peaks(old self, trail)

  // Waiting this long means that the links added since the last sweep pay for the next.
  if @links.size > 2 * @links_kept + @peaks.size { @sweep() }
  if trail.sweeps < @sweeps {
    for edit call in trail.calls { call.link = none }
    trail.sweeps = @sweeps
  }

  var linked = trail.calls.size
  while linked > 0 and trail.calls[linked - 1].link is none { linked -= 1 }

  var caller: LinkId? = if linked > 0 { trail.calls[linked - 1].link } else { none }
  for at in linked..trail.calls.size {
    invariant every later in at..trail.calls.size { trail.calls[later].link is none }
    invariant if at == 0 {
      caller is none
    } else {
      caller is not none and caller == trail.calls[at - 1].link
    }

    edit call = trail.calls[at]
    caller = @id_of(Link { caller, site: call.site, bytes_before: call.depth_before - trail.base })
    call.link = caller
  }

  proof if trail.calls.size > 0 {
    links_give_calls(@links, trail.calls, trail.base, trail.calls.size)
  }

  @peaks[trail.peak] = Peak { ..@peaks[trail.peak], bytes: depth - trail.base, pc, call: caller }
}

fn Gauge.id_of(edit self, link: Link) -> LinkId {
  proved require comes_before(link.caller, @links.size)

  claim Int(result) < @links.size and @links[result] == link and @peaks == old @peaks
  claim @sweeps == old @sweeps

  if @link_ids.get(link) is some(id) { return id }
  @links.push(link)
  id = LinkId.at(@links, @links.size - 1)
  @link_ids[link] = id
  id
}

// Drops the links that aren't behind any peak.
fn Gauge.sweep(edit self) {
  claim @sweeps > old @sweeps and @peaks.size == old @peaks.size
  claim every at in 0..@peaks.size { @keeps_peak(old self, at) }

  earlier = replace(edit @links, [])
  is_used = used_links(earlier, @peaks)
  @link_ids.clear()
  var new_ids = List<LinkId?>()
  for at, link in earlier {
    invariant new_ids.size == at and are_copies(earlier, is_used, @links, new_ids)

    if is_used[at] {
      moved = Link { ..link, caller: new_id(new_ids, link.caller) }
      @links.push(moved)
      id = LinkId.at(@links, @links.size - 1)
      @link_ids[moved] = id
      new_ids.push(id)
    } else {
      new_ids.push(none)
    }
  }

  @peaks = @peaks.map(peak => Peak { ..peak, call: new_id(new_ids, peak.call) })
  prove every at, peak in old @peaks {
    stored_openings(@links, @peaks[at].call) == stored_openings(earlier, peak.call)
  } by {
    copies_give_same_calls(earlier, is_used, @links, new_ids, peak.call, @peaks[at].call)
  }

  @sweeps += 1
  @links_kept = @links.size
}

fn used_links(links: [Link], peaks: [Peak]) -> List<Bool> {
  proved require every at, link in links { comes_before(link.caller, at) }

  claim result.size == links.size and has_callers(links, result)
  claim every peak in peaks { is_marked(result, peak.call) }

  var is_used = List.filled(links.size, false)
  for peak in peaks {
    if peak.call is some(id) { is_used[Int(id)] = true }
  }

  for at, link in reverse links {
    if is_used[at] and link.caller is some(id) { is_used[Int(id)] = true }
  }

  is_used
}

fn new_id(new_ids: [LinkId?], call: LinkId?) -> LinkId? { new_ids[Int(try call)] }

// Returns the frames behind a peak, outermost first. A function's includes its return address.
pub fn Gauge.frames(self, peak: Peak) -> List<Frame> {
  claim result.sum(frame => frame.bytes) == peak.bytes
  claim are_frames_of(result, peak, @openings(peak))

  spec calls = @openings(peak)
  var frames = List<Frame>(), pc = peak.pc, bytes_left = peak.bytes, call = peak.call
  while call is some(id) {
    invariant frames.sum(frame => frame.bytes) + bytes_left == peak.bytes
    invariant stored_openings(@links, call).size + frames.size == calls.size
    invariant stored_openings(@links, call).is_prefix_of(calls)
    invariant ends_at(peak, calls, calls.size - frames.size, pc, bytes_left)
    invariant every at, frame in frames {
      ends_at(
        peak,
        calls,
        calls.size - at,
        frame.pc,
        calls[calls.size - at - 1].bytes_before + frame.bytes,
      )
    }

    link = @links[id]
    frames.push(Frame { pc, bytes: bytes_left - link.bytes_before })
    (pc, bytes_left, call) = (link.site, link.bytes_before, link.caller)
  }

  saved = bytes_on_entry(peak.context)
  frames.push(Frame { pc, bytes: bytes_left - saved })
  if saved > 0 { frames.push(Frame { pc: none, bytes: saved }) }

  frames.reverse()
  frames
}

// The rest of this file has the terms that the claims use.

spec fn comes_before(call: LinkId?, position: Int) -> Bool {
  if call is some(id) { Int(id) < position } else { true }
}

// Only a sweep changes the links that have been stored.
spec fn Gauge.extends(self, earlier: Gauge) -> Bool {
  earlier.sweeps < @sweeps or (earlier.sweeps == @sweeps and earlier.links.is_prefix_of(@links))
}

// Whether this can be a later state of a gauge. A peak is only ever replaced by a higher one, and
// until then it keeps its calls.
pub spec fn Gauge.follows(self, earlier: Gauge) -> Bool {
  @extends(earlier) and earlier.peaks.size <= @peaks.size and every at, peak in earlier.peaks {
    @keeps_peak(earlier, at)
      or (@peaks[at].context == peak.context
        and @peaks[at].mask == peak.mask
        and @peaks[at].bytes > peak.bytes)
  }
}

// The depth at which the trail would be back at its peak for its current mask.
pub spec fn Gauge.ceiling(self, trail: Trail) -> Int {
  trail.base + if @peaks.get(trail.peak) is some(peak) { peak.bytes } else { 0 }
}

// Whether the peaks and links that a trail refers to are its own.
pub spec fn Gauge.tracks(self, trail: Trail) -> Bool {
  @is_peak_of(trail.peak, trail.context, trail.mask)
    and (every mask, at in trail.peak_by_mask { @is_peak_of(at, trail.context, mask) })
    and trail.sweeps <= @sweeps
    and (trail.sweeps < @sweeps or are_linked(@links, trail.calls, trail.base))
}

spec fn Gauge.is_peak_of(self, at: Size, context: Context, mask: Lines) -> Bool {
  at < @peaks.size and @peaks[at].context == context and @peaks[at].mask == mask
}

spec fn are_linked(links: [Link], calls: [Call], base: u32) -> Bool {
  every at, call in calls {
    if call.link is some(id) {
      Int(id) < links.size
        and links[Int(id)].site == call.site
        and links[Int(id)].bytes_before == call.depth_before - base
        and if at == 0 {
          links[Int(id)].caller is none
        } else {
          calls[at - 1].link is not none and links[Int(id)].caller == calls[at - 1].link
        }
    }
  }
}

// A call, and how many bytes its task or handler had on the stack when it was made.
pub spec data Opening { site: Int, bytes_before: Int }

// The calls that are in progress now, outermost first.
pub spec fn Trail.openings(self) -> [Opening] { openings_of(@calls, @base) }

spec fn openings_of(calls: [Call], base: u32) -> [Opening] {
  calls.map(call => Opening { site: call.site, bytes_before: call.depth_before - base })
}

// The calls that are stored for a peak, outermost first.
pub spec fn Gauge.openings(self, peak: Peak) -> [Opening] { stored_openings(@links, peak.call) }

spec fn stored_openings(links: [Link], call: LinkId?) -> [Opening] {
  decreases if call is some(id) { Int(id) + 1 } else { 0 }

  id = call else return []
  link = links.get(Int(id)) else return []
  if not comes_before(link.caller, Int(id)) { return [] }
  stored_openings(links, link.caller)
    + [Opening { site: link.site, bytes_before: link.bytes_before }]
}

// Whether the trail's peak is this moment, with the calls that are now in progress.
pub spec fn Gauge.peaks_now(self, trail: Trail, pc: Pc, depth: u32) -> Bool {
  @peaks.get(trail.peak) is some(peak)
    and peak.bytes == depth - trail.base
    and peak.pc == pc
    and @openings(peak) == trail.openings()
}

// Whether noting this moment did nothing to the trail but update its links and its choice of peak.
spec fn Trail.is_same_as(self, before: Trail) -> Bool {
  @context == before.context
    and @stack == before.stack
    and @base == before.base
    and @openings() == before.openings()
}

spec fn Gauge.keeps_other_peaks(self, before: Gauge, trail: Trail) -> Bool {
  every at in 0..@peaks.size { at == trail.peak or @keeps_peak(before, at) }
}

// Whether a peak and its calls are as they were, though those may have new ids.
spec fn Gauge.keeps_peak(self, before: Gauge, at: Int) -> Bool {
  @peaks.get(at) is some(peak)
    and before.peaks.get(at) is some(earlier)
    and peak == Peak { ..earlier, call: peak.call }
    and @openings(peak) == before.openings(earlier)
}

spec fn is_marked(is_used: [Bool], call: LinkId?) -> Bool {
  if call is some(id) { is_used.get(Int(id)) == true } else { true }
}

spec fn has_callers(links: [Link], is_used: [Bool]) -> Bool {
  every at, link in links {
    if is_used.get(at) == true { is_marked(is_used, link.caller) }
  }
}

// Whether each used link that has been given a new id is in `kept` there, with its caller's new id.
spec fn are_copies(links: [Link], is_used: [Bool], kept: [Link], new_ids: [LinkId?]) -> Bool {
  every at, moved in new_ids {
    comes_before(moved, kept.size)
      and if is_used.get(at) == true {
        moved is some(id)
          and links.get(at) is some(link)
          and kept[Int(id)].site == link.site
          and kept[Int(id)].bytes_before == link.bytes_before
          and if link.caller is some(caller) {
            new_ids.get(Int(caller)) is some(renamed) and kept[Int(id)].caller == renamed
          } else {
            kept[Int(id)].caller is none
          }
      }
  }
}

// Whether each routine's frame has the bytes from where it was called to where it made the next
// call, or reached the peak. A handler's saved registers come first.
pub spec fn are_frames_of(frames: [Frame], peak: Peak, calls: [Opening]) -> Bool {
  (first, saved) = if peak.context is :handler(_) { (1, 20) } else { (0, 0) }
  frames.size == first + calls.size + 1
    and (first == 0 or (frames[0].pc is none and frames[0].bytes == saved))
    and every at in 0..=calls.size {
      start = if at == 0 { saved } else { calls[at - 1].bytes_before }
      ends_at(peak, calls, at, frames[first + at].pc, start + frames[first + at].bytes)
    }
}

// Whether the routine that's `level` calls deep ends at this place and byte count.
spec fn ends_at(peak: Peak, calls: [Opening], level: Int, pc: Pc?, bytes: Int) -> Bool {
  pc is some(place)
    and if calls.get(level) is some(call) {
      place == call.site and bytes == call.bytes_before
    } else {
      place == peak.pc and bytes == peak.bytes
    }
}
