test "the bit-at-a-time calculation gives the published checksums" {
  for (model, checksum) in published() { expect bit_at_a_time(model, "123456789") == checksum }
}
