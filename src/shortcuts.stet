// The four shortcuts that a walk can take, and how large each one's store is.
import ./store { SlotCount }

pub data Shortcuts {
  tlb: SlotCount = 0,         // a guest-virtual page to its host-physical page
  guest_walk: SlotCount = 0,  // a guest-virtual prefix to where the guest's next table is
  nested_tlb: SlotCount = 0,  // a guest-physical page to its host-physical page
  host_walk: SlotCount = 0,   // a guest-physical prefix to where the host's next table is
}
