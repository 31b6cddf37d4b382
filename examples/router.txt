bounds mantissa 8;

record Packet {
  length:  u16;
  payload: u8[1001] protected;
  secret:  u8;
}

record Queue {
  magic:   u32 at 0;
  packets: Packet[60] protected;
  key:     u8[32] protected;
  next:    ptr;
}
