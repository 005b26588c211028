fn layer_of(mappings: [Mapping]) -> Layer {
  var layer = Layer.new()
  for mapping in mappings { layer.push(mapping) }
  layer
}

fn one_page(first: u64, target: u64, permissions: Permissions) -> Mapping {
  Mapping { first, last: first + 0xfff, target, page: :small, permissions }
}

test "each layer can refuse an access, and the guest is asked first" {
  guest = layer_of([one_page(0x1000, 0x5000, 0b011), one_page(0x2000, 0x6000, 0b001)])
  host = layer_of([one_page(0x5000, 0x9000, 0b001)])

  expect translate(guest, host, Access { kind: :read, address: 0x1abc }) == :reached(0x9abc)
  expect translate(guest, host, Access { kind: :read, address: 0xfff }) == :guest_fault(:unmapped)
  expect translate(guest, host, Access { kind: :execute, address: 0x1000 }) == :guest_fault(:denied)
  expect translate(guest, host, Access { kind: :write, address: 0x1fff })
    == :host_fault(:denied, 0x5fff)
  expect translate(guest, host, Access { kind: :read, address: 0x2000 })
    == :host_fault(:unmapped, 0x6000)
}

test "the very last address can be mapped" {
  guest = layer_of([one_page(0xffff_ffff_ffff_f000, 0, 0b001)])
  host = layer_of([one_page(0, host_physical_end - 0x1000, 0b001)])
  expect translate(guest, host, Access { kind: :read, address: u64.max_value() })
    == :reached(host_physical_end - 1)
}
