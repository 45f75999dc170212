// Runs batches of every kind of write against a slow version that's written from the rules alone.

import random
import register_frames { Problem, Record, Register, Write, WriteProblem, build }
import ./board { Divider, Mode, Taps, taps_problems }

const names: List<Text> = ["gain", "tap", "gain2"]

// This is Taps with two defaults.
data Preset { gain: Mode, tap: Divider = 4, gain2: Divider = 2 } where gain <= tap, tap != gain2

fn defaults_of(register: Str) -> List<(Text, i128)> {
  if register == "Preset" { [("tap", 4), ("gain2", 2)] } else { [] }
}

// A step is a write of Taps or Preset to an address. Its reply has three numbers, in this many
// bytes.
type Kind = record | by_name | change
data Reply { values: List<i128>, size: Size }

data Step {
  kind: Kind,
  register: Text,
  command: u8,
  address: u8,
  named: List<(Text, i128)>,
  reply: Reply?,
}

fn frame_of(command: u8, address: u8, values: [i128]) -> List<u8> {
  bits = values[0] * 64 + values[1] * 8 + values[2]
  [command, address, u8(bits / 2), u8(bits % 2 * 128)]
}

fn Step.gives(self, field: Str) -> Bool { @named.any(((name, _)) => name == field) }

fn Step.write(self) -> Write {
  if @register == "Preset" { @write_as<Preset>() } else { @write_as<Taps>() }
}

fn Step.write_as<R: Record>(self) -> Write {
  register = Register<R> { address: [@address] }
  var named = List<(Str, i128)>()
  for (name, value) in @named { named.push((name, value)) }
  match @kind {
    :record => register.write(
      @command,
      register.unpack(frame_of(0, 0, named.map(each => each.1))) catch _ { panic("it's good") },
    )
    :by_name => register.write_values(@command, named)
    :change => {
      reply = @reply else return register.change(@command, named)
      var bytes = frame_of(0xaa, 0x55, reply.values)
      bytes[3] |= 0x7f
      bytes.grow_to(reply.size, 0)
      register.change(@command, named, bytes[..reply.size])
    }
  }
}

// What's wrong with these names and numbers, of which those past `own_count` are from a reply.
fn problems_with(named: [(Text, i128)], own_count: Int, is_whole: Bool) -> List<Problem> {
  var ranges = List<Problem>(), others = List<Problem>(), values = List<i128>()
  for field in names {
    high: i128 = if field == "gain" { 7 } else { 5 }
    count = named.count(((name, _)) => name == field)
    if count == 0 and is_whole { others.push(:missing_field(field)) }
    if count > 1 { others.push(:repeated_field(field)) }
    for at, (name, value) in named {
      if name != field { continue }
      values.push(value)
      if value < 0 or value > high {
        ranges.push(
          if at < own_count {
            :out_of_range(field, value, 0, high)
          } else {
            :reply_out_of_range(field, value, 0, high)
          }
        )
      } else if value == 3 and field != "gain" {
        others.push(if at < own_count { :forbidden(field, 3) } else { :reply_forbidden(field, 3) })
      }
    }
  }

  var problems = ranges + others
  if is_whole and problems.is_empty() { problems = taps_problems(values[0], values[1], values[2]) }
  for (name, _) in named {
    if not names.has(name) { problems.push(:unknown_field(name)) }
  }

  problems
}

// A step's problems, and what it leaves in its register if that's known.
data Result { problems: List<Problem>, left: List<i128>? = none }

fn whole_result(named: [(Text, i128)], own_count: Int) -> Result {
  problems = problems_with(named, own_count, true)
  if not problems.is_empty() { return Result { problems } }
  left = names.flat_map(field => named.filter(each => each.0 == field).map(each => each.1))
  Result { problems, left }
}

fn result_of(step: Step, before: [Step], results: [Result]) -> Result {
  if step.kind != :change {
    given = step.named + defaults_of(step.register).filter(((field, _)) => not step.gives(field))
    return whole_result(given, given.size)
  }

  own = problems_with(step.named, step.named.size, false)
  kept = [0, 1, 2].filter(i => not step.gives(names[i]))
  earlier = before.find_last_where(each => {
    each.address == step.address
      and (each.register == step.register or each.command == step.command)
  })

  var reasons = List<Problem>()
  if step.reply is some(reply) and reply.size != 4 {
    reasons.push(:wrong_reply_size(4, reply.size))
  }

  if earlier is some(at) and not kept.is_empty() {
    if before[at].register != step.register { reasons.push(:other_record_type(at)) }
    if before[at].command != step.command { reasons.push(:other_command(at)) }
  }

  if not reasons.is_empty() { return Result { problems: own + reasons } }
  if kept.is_empty() { return whole_result(step.named, step.named.size) }

  latest = earlier else {
    reply = step.reply else return whole_result(step.named, step.named.size)
    return whole_result(step.named + kept.map(i => (names[i], reply.values[i])), step.named.size)
  }

  left = results[latest].left else return Result { problems: own }
  var differences = List<Problem>()
  for i in kept {
    if step.reply is some(reply) and reply.values[i] != left[i] {
      differences.push(:reply_disagrees(names[i], reply.values[i], latest, left[i]))
    }
  }

  if not differences.is_empty() { return Result { problems: own + differences } }
  named = step.named + kept.map(i => (names[i], left[i]))
  whole_result(named, named.size)
}

// Most numbers come from a few good records, so that replies often agree and batches are often
// built.
const good: List<List<i128>> = [[0, 4, 0], [1, 4, 0], [0, 5, 2], [2, 2, 5]]

fn draw_step(edit rng: random.Rng, register: Str, command: u8, mistake_rate: Int) -> Step {
  kind = [Kind.record, :by_name, :change, :change, :change, :change][rng.below(6)]
  var named = List<(Text, i128)>()
  for i, value in good[rng.below(good.size)] {
    if kind == :change and rng.below(2) == 0 { continue }
    has_default = defaults_of(register).any(((field, _)) => field == names[i])
    if kind == :by_name and has_default and rng.below(2) == 0 { continue }
    is_mistaken = kind != :record and rng.below(100) < mistake_rate
    named.push((names[i], if is_mistaken { rng.below(10) - 1 } else { value }))
  }

  if kind != :record {
    if rng.below(100) < mistake_rate { _ = named.pop() }
    if rng.below(100) < mistake_rate {
      named.push((["gain", "tap", "tap2"][rng.below(3)], rng.below(8)))
    }

    rng.shuffle(edit named)
  }

  var reply = Reply { values: good[rng.below(2)], size: 4 }
  if rng.below(100) < 3 * mistake_rate { reply.values[rng.below(3)] = rng.below(8) }
  if rng.below(100) < mistake_rate { reply.size = rng.below(7) }
  Step {
    kind,
    register,
    command,
    address: u8(rng.below(3)),
    named,
    reply: if rng.below(2) == 0 { reply } else { none },
  }
}

test "batches with changes match a plain version" { compare_batches(["Taps"]) }

test "batches with defaults match a plain version" { compare_batches(["Preset"]) }

test "batches of two record types match a plain version" { compare_batches(["Taps", "Preset"]) }

fn compare_batches(registers: [Str]) {
  var rng = random.new(14), built_count = 0
  for round in 0..10_000 {
    var steps = List<Step>(), results = List<Result>()
    var frames = List<List<u8>>(), problems = List<WriteProblem>()
    commands = List.filled_by(1 + rng.below(3), _ => u8(rng.below(256)))
    for index in 0..1 + rng.below(10) {
      command = commands[rng.below(commands.size)]
      register = registers[rng.below(registers.size)]
      step = draw_step(edit rng, register, command, [0, 5, 25][round % 3])
      result = result_of(step, steps, results)
      for problem in result.problems { problems.push(WriteProblem { index, register, problem }) }

      if result.left is some(left) { frames.push(frame_of(step.command, step.address, left)) }
      steps.push(step)
      results.push(result)
    }

    built = build(steps.map(step => step.write())) catch bad {
      expect not problems.is_empty() and bad.problems == problems
      continue
    }

    expect problems.is_empty() and built == frames
    for frame in built {
      expect Register<Taps> { address: [0] }.unpack(frame) succeeds
      expect Register<Preset> { address: [0] }.unpack(frame) succeeds
    }

    built_count += 1
  }

  // The draws would say little if nearly every batch were refused.
  expect built_count > 1000
}
