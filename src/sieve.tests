// The keys come from a small range, so that many are repeated, and many want the same slot.
test "it finds the first of each key, however often it's used" (lists: List<List<u8>>, shift: u8) {
  var sieve = Sieve.new()
  for bytes in lists {
    sieve.keys = bytes.map(byte => u64(byte) << Int(shift % 57))
    sieve.find_firsts()
    for i, byte in bytes { expect bytes.find(byte) == Int(sieve.firsts[i]) }
  }
}
