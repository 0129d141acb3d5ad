// Records how deep the stack gets, for each task or handler and for each instruction.
//
// A depth is counted in bytes from the top of a stack. A peak's bytes are only those of its own
// task or handler, without whatever that interrupted.
import ./firmware { Context, Firmware, Pc }
import ./lines { Lines }

// The most that a task or handler used while it had this mask, and where that first happened.
pub data Peak { context: Context, mask: Lines, bytes: u32, pc: Pc, call: LinkId? = none }

// `pc` is the frame's call of the next one, or for the last frame, where the peak was reached.
// It's none for the registers that the controller saves as it enters a handler.
pub data Frame { pc: Pc?, bytes: u32 }

// A call that was in progress at some peak. Each chain of calls is stored once, so recording a peak
// costs no more than the calls that were made since the last.
pub type LinkId = index of Gauge.links
data Link { caller: LinkId?, site: Pc, bytes_before: u32 }

pub type Gauge {
  pub readonly peaks: List<Peak> = [],
  links: List<Link> = [],
  link_ids: Map<Link, LinkId> = Map(),
  code_size: Size,
  // A row for each stack, which has each instruction's deepest depth, or `not_run`.
  deepest: List<i32>,
}

const not_run: i32 = -1

// A call that's in progress. `link` is set once a peak has needed it.
pub data Call { site: Pc, depth_before: u32, link: LinkId? = none }

// The live state of one task or handler.
pub type Trail {
  pub readonly context: Context,
  pub readonly stack: Size = 0,
  pub readonly mask: Lines = 0,
  base: u32 = 0,  // The depth at which it started.
  calls: List<Call> = [],
  peak: Size,  // The position of the peak for the current mask.
  peak_by_mask: Map<Lines, Size>,
}

pub fn Gauge.new(program: Firmware) -> Gauge {
  code_size = program.code.size
  Gauge { code_size, deepest: List.filled(program.stacks.size * code_size, not_run) }
}

fn bytes_on_entry(context: Context) -> u32 {
  if context is :handler(_) { firmware.entry_bytes } else { 0 }
}

// Everything starts with no lines masked, so it has that peak even if it never runs.
pub fn Gauge.track(edit self, context: Context, entry: Pc) -> Trail {
  peak = @peaks.size
  @peaks.push(Peak { context, mask: 0, bytes: bytes_on_entry(context), pc: entry })
  Trail { context, peak, peak_by_mask: Map.of_pairs([(0, peak)]) }
}

pub fn Trail.start(edit self, stack: Size, depth: u32) {
  @stack = stack
  @base = depth
}

pub fn Trail.push_call(edit self, site: Pc, depth_before: u32) {
  @calls.push(Call { site, depth_before })
}

pub fn Trail.pop_call(edit self) -> Call { @calls.pop() else panic("a function has a caller") }

// The depth at which the running routine's own bytes begin, after what was pushed to enter it.
pub fn Trail.frame_start(self) -> u32 {
  if @calls.last() is some(call) {
    call.depth_before + firmware.word_bytes
  } else {
    @base + bytes_on_entry(@context)
  }
}

// Notes that the instruction at `site` grew the stack. After a call, `pc` is in the callee.
pub inline fn Gauge.note_growth(edit self, edit trail: Trail, site: Pc, pc: Pc, depth: u32) {
  edit deepest = @deepest[trail.stack * @code_size + site]
  if i32(depth) > deepest { deepest = i32(depth) }
  if depth - trail.base > @peaks[trail.peak].bytes { @record_peak(edit trail, pc, depth) }
}

pub fn Gauge.change_mask(edit self, edit trail: Trail, mask: Lines, pc: Pc, depth: u32) {
  trail.mask = mask
  trail.peak = trail.peak_by_mask.get_or_insert(mask, @peaks.size)
  is_new = trail.peak == @peaks.size
  if is_new {
    @peaks.push(Peak { context: trail.context, mask, bytes: 0, pc })
  }

  if is_new or depth - trail.base > @peaks[trail.peak].bytes { @record_peak(edit trail, pc, depth) }
}

fn Gauge.record_peak(edit self, edit trail: Trail, pc: Pc, depth: u32) {
  var linked = trail.calls.size
  while linked > 0 and trail.calls[linked - 1].link is none { linked -= 1 }

  var caller: LinkId? = if linked > 0 { trail.calls[linked - 1].link } else { none }
  for edit call in trail.calls[linked..] {
    caller = @id_of(Link { caller, site: call.site, bytes_before: call.depth_before - trail.base })
    call.link = caller
  }

  @peaks[trail.peak] = Peak { ..@peaks[trail.peak], bytes: depth - trail.base, pc, call: caller }
}

fn Gauge.id_of(edit self, link: Link) -> LinkId {
  if @link_ids.get(link) is some(id) { return id }
  @links.push(link)
  id = LinkId.at(@links, @links.size - 1)
  @link_ids[link] = id
  id
}

// Returns the frames behind a peak, outermost first. A function's includes its return address.
pub fn Gauge.frames(self, peak: Peak) -> List<Frame> {
  claim result.sum(frame => frame.bytes) == peak.bytes

  var frames = List<Frame>(), pc = peak.pc, bytes_left = peak.bytes, call = peak.call
  while call is some(id) {
    invariant frames.sum(frame => frame.bytes) + bytes_left == peak.bytes

    link = @links[id]
    frames.push(Frame { pc, bytes: bytes_left - link.bytes_before })
    (pc, bytes_left, call) = (link.site, link.bytes_before, link.caller)
  }

  saved = bytes_on_entry(peak.context)
  frames.push(Frame { pc, bytes: bytes_left - saved })
  if saved > 0 { frames.push(Frame { pc: none, bytes: saved }) }

  frames.reverse()
  frames
}

// Returns the greatest depth to which this instruction grew this stack, or none if it never did.
pub fn Gauge.deepest_at(self, stack: Size, pc: Pc) -> u32? {
  u32.of(@deepest[stack * @code_size + pc])
}
