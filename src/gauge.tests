import random
import ./firmware { Instruction, Stack }
import ./machine { Settings }
import ./shorthand

fn new_gauge() -> Gauge {
  stack = Stack { name: "main", declared: 0 }
  Gauge(Firmware { code: List.filled(10, Instruction { op: :ret }), stacks: [stack, stack] })
}

fn Gauge.call(edit self, edit trail: Trail, site: Pc, callee: Pc, depth_before: u32) {
  trail.push_call(site, depth_before)
  @note_growth(edit trail, site, callee, depth_before + 4)
}

fn Gauge.listing(self, peak: Size) -> List<(Pc?, Size)> {
  @frames(@peaks[peak]).map(frame => (frame.pc, frame.bytes))
}

test "a peak keeps its calls after they've returned" {
  var gauge = new_gauge(), trail = gauge.track(:task(0), 0)
  gauge.note_growth(edit trail, 0, 0, 8)
  gauge.call(edit trail, 1, 5, 8)
  gauge.note_growth(edit trail, 6, 6, 28)
  expect trail.frame_start() == 12 and trail.pop_call().site == 1 and trail.frame_start() == 0
  gauge.call(edit trail, 2, 8, 8)
  expect gauge.listing(0) == [(1, 8), (6, 20)]

  gauge.note_growth(edit trail, 8, 8, 32)
  expect gauge.listing(0) == [(2, 8), (8, 24)]
  expect gauge.depths.deepest_at(0, 6) == 28 and gauge.depths.deepest_at(0, 7) is none
  expect gauge.depths.deepest_at(0, 8) == 32 and gauge.depths.deepest_at(1, 8) is none
}

test "each mask has its own peak, and unmasking at depth counts" {
  var gauge = new_gauge(), trail = gauge.track(:task(0), 0)
  gauge.change_mask(edit trail, 1, 0, 0)
  gauge.note_growth(edit trail, 1, 1, 40)
  gauge.change_mask(edit trail, 0, 3, 16)
  expect gauge.peaks.map(peak => (peak.mask, peak.bytes)) == [(0, 16), (1, 40)]
  expect gauge.listing(0) == [(3, 16)]
}

test "a handler's peak leaves out what it interrupted" {
  var gauge = new_gauge(), trail = gauge.track(:handler(0), 4)
  trail.start(1, 100)
  gauge.call(edit trail, 5, 7, 120)
  expect gauge.peaks[0].bytes == 24 and gauge.depths.deepest_at(1, 5) == 124
  expect gauge.listing(0) == [(none, 20), (5, 0), (7, 4)]
}

test "peaks with the same calls share them" {
  var gauge = new_gauge(), trail = gauge.track(:task(0), 0)
  for depth in [8, 12, 16] {
    gauge.call(edit trail, 1, 5, 0)
    gauge.note_growth(edit trail, 5, 5, u32(depth))
    _ = trail.pop_call()
  }

  expect gauge.listing(0) == [(1, 0), (5, 16)] and gauge.chains.link_count() == 1
}

test "a recursion that goes deeper each time, by either of two calls, keeps few of them" {
  text = """
    task main priority 1 stack 1024
    again: mov r0, r1 | call walk | add r1, r1, 1 | blt r1, 256, again | ret
    func walk | beq r0, 0, done | sub r0, r0, 1 | input r2 | blt r2, 0x80000000, left
    call walk | ret | left: call walk | done: ret
    """
  gauge = machine.run(shorthand.assemble(text), Settings {}).board.gauge
  expect gauge.peaks.map(peak => peak.bytes) == [1024] and gauge.listing(0).size == 257
  expect gauge.chains.link_count() <= 4 * 256
}

// Three tasks take turns to return from some calls and make others, which tend to go deeper. Any of
// them can be left in a call while the others run, and they change their masks.
test "memory is bounded by the peaks, whose frames stay right, as calls come and go" (seed: u64) {
  var rng = random.new(seed), gauge = new_gauge()
  var trails = List.filled_by(3, number => gauge.track(:task(number), 0))
  var sites = List.filled(3, List<Pc>()), highest = Map<(Context, Lines), List<Pc>>()
  for round in 0..300 {
    number = rng.below(3)
    edit trail = trails[number]
    edit own = sites[number]
    for _ in 0..rng.between(0, own.size) { expect trail.pop_call().site == own.pop() }
    gauge.change_mask(edit trail, u16(rng.below(2)), 9, u32(4 * own.size))
    goal = round / 3 + rng.below(4)
    while own.size < goal {
      own.push(rng.below(3))
      gauge.call(edit trail, own[own.size - 1], 9, u32(4 * own.size - 4))
    }

    edit most = highest.get_or_insert((trail.context, trail.mask), [])
    if own.size > most.size { most = copy own }

    // A call takes at least 4 bytes.
    expect gauge.chains.link_count() <= gauge.peaks.sum(peak => 1 + 3 * (peak.bytes / 4))
    for peak in gauge.peaks {
      expect gauge.frames(peak).filter_map(frame => frame.pc)[..peak.bytes / 4]
        == (highest.get((peak.context, peak.mask)) else [])
    }
  }
}
