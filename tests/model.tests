// A slow and obvious machine to compare the real one with. It shares no code with the package: it
// reads the program's bytes itself, lets the cycles pass one by one, remembers every copy for ever,
// and looks for races a byte at a time.

import random

pub data Job {
  instruction: Int,
  is_get: Bool,
  is_fenced: Bool,
  tag: Int,
  local: Int,
  main: Int,
  main_end: Int,
  size: Int,
  entry_count: Int?,
  queued: Int,
  start: Int,
  finish: Int,
}

// A race as it was the first time, with its counts. `job` is a position in the model's jobs.
pub data Found {
  instruction: Int,
  action: Text,
  is_local: Bool,
  bytes: List<Int>,
  job: Int,
  cycle: Int,
  had_moved: Bool,
  times: Int = 0,
  unmoved_times: Int = 0,
}

// A race's instruction, its copy's instruction, and whether it's in the local store.
pub type Pair = (Int, Int, Bool)

pub data Model {
  main: List<u8>,
  delays: List<random.Rng>,
  local: List<u8> = List.filled(65536, u8(0)),
  scalars: [u32; 16] = [0; 16],
  vectors: [[u32; 4]; 16] = [[0; 4]; 16],
  jobs: List<Job> = [],
  addresses: List<List<Int>> = [],  // For each job, the main address of each of its bytes.
  moved: Set<Int> = Set(),          // The positions of the jobs whose bytes have been moved.
  waited: Set<Int> = Set(),         // And of those that have been waited for.
  races: Map<Pair, Found> = Map(),
  race_times: Int = 0,
  copy_work: Int = 0,
  fill_work: Int = 0,
  position: Int = 0,
  cycle: Int = 0,
  waiting: Int = 0,
  ending: Text = "out of steps",
}

data Stop { ending: Text }

pub fn run(
  program: [u8],
  data: [u8],
  seed: u64,
  max_steps: Int,
  max_work: Int,
  max_listed: Int,
) -> Model {
  var model = Model { main: data, delays: List.filled_by(32, tag => random.stream(seed, tag)) }
  model.scalars[1] = u32(data.size)
  for _ in 0..max_steps {
    model.execute(program[8 * model.position..][..8]) catch stop {
      model.ending = stop.ending
      break
    }

    model.tick()
    work = model.copy_work + model.fill_work + 64 * model.race_times
    if work > max_work or model.jobs.size + model.races.size > max_listed {
      model.ending = if work > max_work { "out of work" } else { "report full" }
      break
    }
  }

  model
}

fn Model.tick(edit self) {
  @cycle += 1
  for at, job in @jobs {
    if job.finish != @cycle { continue }
    @moved.add(at)
    for i, address in @addresses[at] {
      if job.is_get {
        @local[job.local + i] = @main[address]
      } else {
        @main[address] = @local[job.local + i]
      }
    }
  }
}

fn Model.execute(edit self, word: [u8]) {
  (a, b, c, d) = (word[2] % 16, word[2] / 16, word[3] % 16, word[3] / 16)
  constant = word.load_le32(4)
  (x, y) = (i128(@scalars[b]), i128(@scalars[c] +% constant))
  address = Int(@scalars[b] +% constant)
  jumps = [true, @scalars[a] == x, @scalars[a] != x, @scalars[a] < x, @scalars[a] >= x]
  power = i128(2.pow(Int(y % 32)))
  opcode = word[0]
  match opcode {
    0 => {
      @use(true, _ => true, "halts")
      @use(false, _ => true, "halts")
      fail Stop { ending: "halted" }
    }
    1 => @scalars[a] = u32(address)
    2..=10 => {
      answers = [x + y, x - y, x * y, min(x, y), x & y, x | y, x ^ y, x * power, x / power]
      @scalars[a] = u32.wrap(answers[opcode - 2])
    }
    11..=15 => if jumps[opcode - 11] { @position = Int(constant) - 1 }
    16 => @scalars[a] = @load(address, 4).load_le32(0)
    17 => @store(address, @scalars[a].le_bytes())
    18 => @vectors[a].copy_from(@load(address, 16).load_le32s(bits => bits))
    19 => @store(address, @vectors[a].flat_map(bits => copy bits.le_bytes()[..]))
    20 => @vectors[a].copy_from(@load(address, 8).load_le16s(n => F32(i16.wrap(n)).bits()))
    21 => @store(address, @vectors[a].flat_map(bits => copy narrowed(bits).le_bytes()[..]))
    22 => @vectors[a] = [constant; 4]
    23 => @vectors[a] = [@vectors[b][c % 4]; 4]
    24..=30 => for lane in 0..4 {
      p = F32.from_bits(@vectors[b][lane])
      q = F32.from_bits(@vectors[c][lane])
      r = F32.from_bits(@vectors[d][lane])
      answers = [
        p + q,
        p - q,
        p * q,
        p / q,
        if q < p { q } else { p },
        if q > p { q } else { p },
        p * q + r,
      ]
      @vectors[a][lane] = answers[opcode - 24].bits()
    }
    31..=34 => {
      tag = checked_tag(@scalars[d] +% constant)
      piece = (Int(@scalars[b]), Int(@scalars[c]))
      @queue(opcode is 31 | 33, opcode >= 33, @scalars[a], [piece], tag, is_list: false)
    }
    35 => @wait(checked_tag(@scalars[a] +% constant))
    36..=39 => {
      tag = checked_tag(@scalars[d] +% constant)
      list = @load(@scalars[b], 8 * Int(@scalars[c]))
      pieces = list.chunks(8).map(entry => (Int(entry.load_le32(0)), Int(entry.load_le32(4))))
      @queue(opcode is 36 | 38, opcode >= 38, @scalars[a], pieces, tag, is_list: true)
    }
    40 => @fill(@scalars[a], @scalars[b], @scalars[c] +% constant)
    else => panic("the model has no opcode {opcode}")
  }

  @position += 1
}

fn narrowed(bits: u32) -> u16 {
  number = F32.from_bits(bits)
  if number.is_nan() {
    0
  } else {
    u16.wrap(number.round_half_even().to_int_clamped(-32768, 32767))
  }
}

fn checked_tag(tag: Int) -> Int {
  if tag > 31 { fail Stop { ending: "no tag {tag}" } }
  tag
}

fn check_inside(name: Str, memory: [u8], from: Int, size: Int) {
  if from + size > memory.size { fail Stop { ending: "outside {name} {from}..{from + size}" } }
}

fn Model.load(edit self, address: Int, size: Int) -> List<u8> {
  check_inside("local", @local, address, size)
  @use(true, byte => address <= byte < address + size, "reads")
  copy @local[address..address + size]
}

fn Model.store(edit self, address: Int, bytes: [u8]) {
  check_inside("local", @local, address, bytes.size)
  @use(true, byte => address <= byte < address + bytes.size, "writes")
  for i, byte in bytes { @local[address + i] = byte }
}

fn Model.fill(edit self, address: Int, size: Int, value: Int) {
  check_inside("local", @local, address, size)
  @store(address, List.filled_by(size, i => u8(value / 256.pow(i % 4) % 256)))
  @fill_work += size / 16

  // Like any instruction, it gets one more cycle from `run`.
  var left = size
  while left > 16 {
    @tick()
    left -= 16
  }
}

fn lowest_run(bytes: Set<Int>) -> List<Int> {
  var run = List<Int>(), byte = bytes.keys().min() else return []
  while bytes.has(byte) {
    run.push(byte)
    byte += 1
  }

  run
}

fn Model.use(edit self, is_local: Bool, is_used: fn(Int) -> Bool, action: Str, fence: Int = -1) {
  for at, job in @jobs {
    if @waited.has(at) or job.tag == fence { continue }
    theirs = if is_local {
      List.filled_by(job.size, i => job.local + i)
    } else {
      copy @addresses[at]
    }

    job_writes = if is_local { job.is_get } else { not job.is_get }
    bytes = lowest_run(Set.of(theirs.filter(is_used)))
    if bytes.size > 0 and (action == "writes" or job_writes) {
      first = Found {
        instruction: @position,
        action,
        is_local,
        bytes,
        job: at,
        cycle: @cycle,
        had_moved: @moved.has(at),
      }

      edit found = @races.get_or_insert((@position, job.instruction, is_local), first)
      found.times += 1
      if not @moved.has(at) { found.unmoved_times += 1 }
      @race_times += 1
    }
  }
}

fn Model.queue(
  edit self,
  is_get: Bool,
  is_fenced: Bool,
  local: Int,
  pieces: [(Int, Int)],
  tag: Int,
  is_list: Bool,
) {
  size = pieces.sum(piece => piece.1)
  check_inside("local", @local, local, size)
  var addresses = List<Int>(), duration = 64
  for entry, (from, length) in pieces {
    check_inside("main", @main, from, length) catch stop {
      fail Stop { ending: if is_list { "entry {entry} {stop.ending}" } else { stop.ending } }
    }

    for i in 0..length { addresses.push(from + i) }
    duration += (length + 15) / 16
  }

  if @jobs.size - @waited.size == 32 { fail Stop { ending: "too many copies" } }

  fence = if is_fenced { tag } else { -1 }
  @use(true, byte => local <= byte < local + size, if is_get { "writes" } else { "reads" }, fence)
  used = Set.of(addresses)
  @use(false, byte => used.has(byte), if is_get { "reads" } else { "writes" }, fence)

  var start = @cycle
  while @jobs.any(job => job.tag == fence and job.finish > start) { start += 1 }
  finish = start + duration + @delays[tag].between(0, 255)
  @copy_work += if pieces.is_empty() { 64 } else { pieces.sum(piece => 64 + piece.1 / 16) }
  main = if is_list { addresses.min() else 0 } else { pieces[0].0 }
  main_end = (addresses.max() else main - 1) + 1
  @addresses.push(addresses)
  @jobs.push(Job {
    instruction: @position,
    is_get,
    is_fenced,
    tag,
    local,
    main,
    main_end,
    size,
    entry_count: if is_list { pieces.size } else { none },
    queued: @cycle,
    start,
    finish,
  })
}

fn Model.wait(edit self, tag: Int) {
  while @jobs.any(job => job.tag == tag and job.finish > @cycle) {
    @tick()
    @waiting += 1
  }

  for at, job in @jobs {
    if job.tag == tag { @waited.add(at) }
  }
}
