// All that either layer's tables are built from.
import ./destinations { all_suit, are_in_order }
import ./mappings { Layer }

pub type Layers {
  pub readonly guest: Layer,
  pub readonly host: Layer,
  pub readonly tables_start: u64?,
}
  claim all_suit(@guest.mappings, @host.mappings)
  claim are_in_order(@guest.mappings) and are_in_order(@host.mappings)

pub fn Layers.new(take guest: Layer, take host: Layer, tables_start: u64?) -> Layers {
  proved require all_suit(guest.mappings, host.mappings)

  Layers { guest, host, tables_start }
}
