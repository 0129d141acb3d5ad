// Compares what the modules work out with the plain controller and search, on generated firmware.
// comparison.tests does that for what the command prints.
import ./assembler
import ./generated
import ./listing
import ./machine { Settings }
import ./paint
import ./paths
import ./peak { Peak }
import ./plain { PlainFrame }
import ./plain_paths
import ./shorthand
import ./sizing
import ./winding

const cycles = 1000

fn masked_lines(peak: Peak) -> List<Int> {
  List.filled_by(16, line => line).filter(line => ((peak.mask >> line) & 1) == 1)
}

test "memory, peaks, frames, depths and worst cases match the plain controller's" (
  seed: u64,
  is_zero_fill: Bool,
) {
  set_time_limit(120s)
  text = generated.firmware_text(seed)
  program = assembler.assemble(text)
  settings = Settings { cycles, seed, fill: if is_zero_fill { 0 } else { 0xa5 } }
  run = machine.run(program, settings)
  measured = run.board.gauge
  model = plain.run(text, settings.cycles, seed, settings.fill)
  expect model.crash is none and run.cycles == model.cycle
  for address in model.program.data_start..65536 {
    expect run.board.memory.load_byte(u32(address)) == model.byte(address)
  }

  for stack in 0..program.stacks.size {
    written = run.board.memory.written(stack)
    for at, byte in written {
      expect byte == model.byte((stack + 2) * 65536 - written.size + at)
    }
  }

  expect measured.peaks.size == model.peaks.size
  for peak in measured.peaks {
    frames = model.peaks[(peak.context, masked_lines(peak))]
    expect peak.bytes == plain.total(frames)
    expect measured.frames(peak).map(frame => PlainFrame {
      pc: frame.pc else program.entry(peak.context),
      bytes: frame.bytes,
    }) == frames
  }

  for stack, estimate in sizing.estimates(program, run.board, :margin(0)) {
    expect estimate.reached == model.reached[stack]
    expect estimate.suggested == model.worst(stack) and estimate.suggested >= model.reached[stack]
    for upper, peak in estimate.nest {
      for lower in estimate.nest[..upper] {
        expect model.program.priority(peak.context) > model.program.priority(lower.context)
        expect peak.context is :handler(line) and not masked_lines(lower).has(line)
      }
    }
  }
}

test "the paint reading and its blind spots match the plain controller's" (
  seed: u64,
  is_zero_fill: Bool,
) {
  set_time_limit(120s)
  text = generated.firmware_text(seed)
  program = assembler.assemble(text)
  fill: u8 = if is_zero_fill { 0 } else { 0xa5 }
  board = machine.run(program, Settings { cycles, seed, fill }).board
  model = plain.run(text, cycles, seed, fill)
  for stack in 0..program.stacks.size {
    painted = model.painted(stack)
    reading = paint.read(program, board, stack, fill)
    expect reading.painted == painted
    expect reading.blind_spots.map(spot => (Int(spot.pc), Int(spot.depth))).sorted()
      == model.beyond_paint(stack).sorted()
    expect (reading.blind_spots.first()?.depth else painted) == model.reached[stack]
  }
}

test "the peaks on all paths and their frames are those that a plain search finds" (seed: u64) {
  set_time_limit(120s)
  text = winding.firmware_text(seed)
  (program, read_plainly) = (assembler.assemble(text), listing.read(text))
  found = paths.of(program)
  for context in program.contexts().filter(each => not found.obstacles.obstructed.has(each)) {
    own = found.peaks.filter(peak => peak.context == context)

    // A peak may only be left out for one that's as deep, and lets in all that it does.
    for masked, bytes in plain_paths.peaks(read_plainly, context) {
      expect own.any(
        peak => peak.bytes >= bytes and masked_lines(peak).all(line => masked.has(line))
      )
    }

    for peak in own {
      frames = found.frames(peak)
        .map(frame => PlainFrame { pc: frame.pc else program.entry(context), bytes: frame.bytes })
      expect plain_paths.frames_at(read_plainly, context, masked_lines(peak), peak.bytes)
        .has(frames)
    }
  }
}

// The gauge sees each handler alone, and then the timers are swept to make the pileup happen.
test "the worst case of one run is reached by another with unluckier timing" {
  var deepest = 0
  for low in 0..8 {
    for high in 0..12 { deepest = max(deepest, pileup(low, high).reached) }
  }

  apart = pileup(30, 60)
  expect apart.reached == 56 and apart.worst == 108 and deepest == 108
}

fn pileup(low: Int, high: Int) -> sizing.Estimate {
  program = shorthand.assemble("""
    task main priority 1 stack 0
    reserve 16 | mask high | reserve 40 | release 40 | unmask high | release 16 | ret
    interrupt low priority 1 every 1000 first {low}
    reserve 16 | release 16 | ret
    interrupt high priority 2 every 1000 first {high}
    reserve 36 | release 36 | ret
    """)
  sizing.estimates(program, machine.run(program, Settings { cycles: 99 }).board, :margin(0))[0]
}
