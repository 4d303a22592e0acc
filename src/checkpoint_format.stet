// The bytes of a checkpoint. Numbers are little-endian.
//
// | Part     | Bytes | What it holds                                                              |
// | prefix   | 24    | the signature (8), the version (4), the header's size (8) and their CRC-32 |
// | header   | any   | a Header, in Stet's binary format                                          |
// | numbers  | any   | the weights, the first moments and the second moments, at 4 bytes each     |
// | checksum | 8     | the CRC-64 of everything before it                                         |
//
// Version 2 adds the lowerings of the floor to the header's log. A trainer that has none is still
// written in version 1, so that programs with an older copy of this package can open it.
//
// A later version has to keep the prefix, which is how this one tells it from damage.
import bytes
import crc
import ./checkpoint { BadCheckpoint }
import ./header { Header }
import ./numbers { numbers_per_block }
import ./optimizer { Moments }
import ./trainer { Trainer }

const signature = "LossScal"
const latest_version: u32 = 2
const prefix_size = 24

// No run lives to take this many steps, and a trainer with many more could overflow its counts.
const max_batches = 1 << 62

// Passes `add` the trainer's checkpoint, a piece at a time.
pub fn encode<E>(trainer: Trainer, add: fn([u8]) fails E) fails E {
  (version, header) = if trainer.log.lowerings.is_empty() {
    (u32(1), Header.of(trainer).in_first_version())
  } else {
    (latest_version, bytes.encode(Header.of(trainer)))
  }

  prefix = prefix_for(version, u64(header.size))
  add(prefix)
  add(header)

  var checksum = crc.crc64(crc.crc64(0, prefix), header)
  for values in [
    trainer.network.weights[..],
    trainer.moments.first[..],
    trainer.moments.second[..],
  ] {
    numbers.write(values, encoded => {
      checksum = crc.crc64(checksum, encoded)
      add(encoded)
    })
  }

  add(checksum.le_bytes())
}

fn prefix_for(format_version: u32, header_size: u64) -> List<u8> {
  var prefix = copy signature.bytes
  prefix.put_le32(format_version)
  prefix.put_le64(header_size)
  prefix.put_le32(crc.crc32(0, prefix))
  prefix
}

// Which of a checkpoint's numbers to keep in memory. The others are still read and checked.
pub type Keep = nothing | weights | everything

// A list that wasn't kept is empty.
pub data Contents { header: Header, weights: List<F32>, moments: Moments }

// Reads a checkpoint from chunks of any size. It never sets memory aside on the word of a size in
// the file, which may be damaged.
pub type Decoder {
  state: DecoderState = :prefix,
  // As much of the next part as has come.
  pending: List<u8> = [],
  // Of the parts before that.
  checksum: u64 = 0,
}

type DecoderState = prefix | header(size: Size) | body(Body)

pub fn Decoder.new() -> Decoder { Decoder {} }

// `choose` is called once, when the header has been read.
pub fn Decoder.add(edit self, chunk: [u8], choose: fn(Header) -> Keep) fails BadCheckpoint {
  var rest = chunk
  while not rest.is_empty() {
    decreases rest.size

    lacking = @state.bytes_wanted() - @pending.size
    if lacking <= 0 { fail :damaged }

    taken = min(lacking, rest.size)
    @pending.extend(rest[..taken])
    rest = rest[taken..]
    if taken == lacking { @read_part(choose) }
  }
}

// Call this at the end of the file.
pub fn Decoder.finish(take self) -> Contents fails BadCheckpoint {
  match take @state {
    :body(body) if body.section is :end => take body.contents
    else => fail :damaged
  }
}

// How large the next part is.
fn DecoderState.bytes_wanted(self) -> Size {
  match self {
    :prefix => prefix_size
    :header(size) => size
    :body(body) => body.bytes_wanted()
  }
}

fn Decoder.read_part(edit self, choose: fn(Header) -> Keep) fails BadCheckpoint {
  proved require @pending.size == @state.bytes_wanted()

  match edit @state {
    :prefix => @state = :header(header_size_in(@pending))
    :header(_) => {
      header = bytes.try_decode<Header>(@pending) else fail :damaged
      keep = choose(header)
      @state = :body(Body(header, keep))
    }
    :body(body) => body.read_part(@pending, @checksum)
  }

  @checksum = crc.crc64(@checksum, @pending)
  @pending.clear()
}

fn header_size_in(prefix: [u8]) -> Size fails BadCheckpoint {
  proved require prefix.size == prefix_size

  (found_version, size) = (prefix.load_le32(8), prefix.load_le64(12))
  if prefix != prefix_for(found_version, size) { fail :damaged }
  if not (1 <= found_version <= latest_version) { fail :unknown_version(found_version) }
  Size.of(size) else fail :damaged
}

// What comes after the header.
type Body {
  contents: Contents,
  keep: Keep,
  weight_count: Size,
  section: Section,
  // How many of the section's numbers are still to come.
  left: Size,
  // Of the weights so far.
  weights_checksum: u64 = 0,
}

type Section = weights | first_moments | second_moments | checksum | end

fn Body.new(take header: Header, keep: Keep) -> Body fails BadCheckpoint {
  if header.log.batch_count > max_batches { fail :damaged }

  (_, weight_count) = header.architecture.fit() catch _ { fail :damaged }
  contents = Contents { header, weights: [], moments: Moments { first: [], second: [] } }
  Body { contents, keep, weight_count, section: :weights, left: weight_count }
}

fn Body.bytes_wanted(self) -> Size {
  match @section {
    :weights | :first_moments | :second_moments => 4 * min(@left, numbers_per_block)
    :checksum => 8
    :end => 0
  }
}

// `checksum` is that of the bytes before this part.
fn Body.read_part(edit self, part: [u8], checksum: u64) fails BadCheckpoint {
  proved require part.size == @bytes_wanted()

  is_untrained = @contents.header.applied_steps == 0
  if @section is :checksum | :end {
    if part.le64(0) != checksum { fail :damaged }
    if is_untrained and @weights_checksum != @contents.header.starting_checksum { fail :damaged }
    @section = :end
    return
  }

  block = part.load_le32s(bits => F32.from_bits(bits))
  if not are_possible(block, @section, is_untrained) { fail :damaged }
  if @section is :weights { @weights_checksum = crc.crc64(@weights_checksum, part) }

  @left -= block.size
  match (@section, @keep) {
    (:weights, :weights | :everything) => append(edit @contents.weights, block, @left)
    (:first_moments, :everything) => append(edit @contents.moments.first, block, @left)
    (:second_moments, :everything) => append(edit @contents.moments.second, block, @left)
    else => {}
  }

  if @left == 0 { (@section, @left) = @next_section() }
}

// Whether a trainer that hasn't diverged could have these numbers. Moments start at zero, and an
// update leaves none that's subnormal or -0.
simd fn are_possible(block: [F32], section: Section, is_untrained: Bool) -> Bool {
  if section is :weights { return block.all(weight => weight.is_finite()) }
  if is_untrained { return block.all(moment => moment.bits() == 0) }

  can_be_negative = section is :first_moments
  block.all(moment => {
    size = if can_be_negative { moment.abs() } else { moment }
    moment.bits() == 0 or F32.smallest_normal() <= size <= F32.max_value()
  })
}

fn Body.next_section(self) -> (Section, Size) {
  (first_count, second_count) = @contents.header.optimizer.moment_counts(@weight_count)
  match @section {
    :weights if first_count > 0 => (:first_moments, first_count)
    :first_moments if second_count > 0 => (:second_moments, second_count)
    else => (:checksum, 0)
  }
}

// Adds a block to a list that has `left` more numbers to come. Growing a list can copy it, so it
// gets all its room while it's still small, but only once the file has shown a share of them.
fn append(edit values: List<F32>, block: [F32], left: Size) {
  if values.size + block.size >= left / 32 { values.reserve_exact(block.size + left) }
  values.extend(block)
}
