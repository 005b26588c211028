// The four shortcuts that a walk can take, and how large each one's store is.
import ./store { SlotCount }

pub data Shortcuts {
  tlb: SlotCount = 0,         // a guest-virtual page to its host-physical page
  guest_walk: SlotCount = 0,  // a guest-virtual prefix to where the guest's next table is
  nested_tlb: SlotCount = 0,  // a guest-physical page to its host-physical page
  host_walk: SlotCount = 0,   // a guest-physical prefix to where the host's next table is
}

// Each label is also the name of an option.
table Shortcut | label: Str {
  tlb          | "tlb"
  guest_walk   | "guest-walk"
  nested_tlb   | "nested-tlb"
  host_walk    | "host-walk"
}

fn Shortcuts.slots(self, shortcut: Shortcut) -> SlotCount {
  match shortcut {
    :tlb => @tlb
    :guest_walk => @guest_walk
    :nested_tlb => @nested_tlb
    :host_walk => @host_walk
  }
}

fn Shortcuts.used(self) -> List<Shortcut> { Shortcut.all.filter(shortcut => @slots(shortcut) > 0) }

fn Shortcuts.keeping(self, is_kept: fn(Shortcut) -> Bool) -> Shortcuts {
  Shortcuts {
    tlb: if is_kept(:tlb) { @tlb } else { 0 },
    guest_walk: if is_kept(:guest_walk) { @guest_walk } else { 0 },
    nested_tlb: if is_kept(:nested_tlb) { @nested_tlb } else { 0 },
    host_walk: if is_kept(:host_walk) { @host_walk } else { 0 },
  }
}

// The mixes that show what each shortcut is worth: none, each alone, all but each, and all.
pub fn Shortcuts.mixes(self) -> List<Shortcuts> {
  var mixes: List<Shortcuts> = [Shortcuts {}]
  for one in @used() { mixes.push_unique(@keeping(other => other == one)) }
  for one in @used() { mixes.push_unique(@keeping(other => other != one)) }
  mixes.push_unique(self)
  mixes
}

pub fn Shortcuts.label(self) -> Text {
  if @used().is_empty() { return "none" }
  @used().map(shortcut => "{shortcut.label} {@slots(shortcut)}").join(", ")
}

test "a shortcut that's turned off is in no mix, and no mix is repeated" {
  expect Shortcuts { tlb: 8, host_walk: 2 }.mixes().map(mix => mix.label())
    == ["none", "tlb 8", "host-walk 2", "tlb 8, host-walk 2"]
  expect Shortcuts {}.mixes() == [Shortcuts {}]
  expect Shortcuts { tlb: 1, guest_walk: 1, nested_tlb: 1, host_walk: 1 }.mixes().size == 10
}
