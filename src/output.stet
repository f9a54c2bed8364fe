// Gathers output into large pieces, and keeps a checksum and a count of what has been sent.
import crc

const piece_size = 1 << 16

pub type Output {
  pub pending: List<u8> = [],
  pub readonly sent_checksum: u64 = 0,
  pub readonly sent_size: Int = 0,
}

pub fn Output.new() -> Output { Output {} }

pub inline fn Output.send_if_full<E>(edit self, add: fn([u8]) fails E) {
  if @pending.size >= piece_size { @send(add) }
}

pub fn Output.send<E>(edit self, add: fn([u8]) fails E) {
  add(@pending)
  @sent_checksum = crc.crc64(@sent_checksum, @pending)
  @sent_size += @pending.size
  @pending.clear()
}
