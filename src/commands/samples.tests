// The inputs, options and messages that several of the command's tests share.

pub const sample_mappings = """
  guest 0x400000 0x100000 8K 4K r-x
  guest 0x600000 0x200000 2M 2M rw-
  guest 0x800000 0x900000 4K 4K rw-
  host  0x0      0x40000000 2M 4K rwx
  host  0x200000 0x80000000 2M 2M r--
  """

pub const sample_trace = """
  x 0x400123
  x 0x400456
  x 0x401000
  r 0x6abcde
  w 0x400000  # The guest forbids this,
  w 0x600000  # and the host forbids this.
  r 0x0
  r 0x800010
  """

pub const two_regions = "guest 400000 400000 4M 4K rw\nhost 0 0 16M 4K rwx\n"

// The first region is in two pieces, and the second is a 2M page that the host maps with small
// ones.
pub const movable_mappings = """
  guest 0x400000 0x500000 1M 4K rw-
  guest 0x500000 0x301000 1M 4K rw-
  guest 0x600000 0x800000 2M 2M rwx
  guest 0x800000 0x1400000 4K 4K rw-  # past what the host maps
  host 0x0 0x40000000 8M 4K rwx
  host 0x800000 0x50001000 2M 4K r-x

  """

pub const movable_trace = "r 400010\nw 5ff008\nx 500000\nr 600123\nw 600123\nr 800000\n"

// It has a region that can't be moved for each of the reasons.
pub const varied_mappings = """
  guest 0x200000 0x200000 6M 4K rw-   # three movable regions
  guest 0x800000 0x800000 1M 4K rw-   # half a region
  guest 0xa00000 0xa00000 1M 4K rw-
  guest 0xb00000 0xb00000 1M 4K r--
  guest 0xc00000 0x1000000 2M 2M rw-
  guest 0xe00000 0xc00000 2M 4K rw-   # its last page is also the host's page at 0x2000000
  guest 0x1000000 0x2000000 4K 4K ---
  guest 0x40000000 0x40000000 1G 1G rw-
  host 0x0 0x100000000 16M 4K rwx
  host 0x1000000 0x101000000 2M 2M rwx
  host 0x2000000 0x100dff000 4K 4K r--
  host 0x40000000 0x200001000 1G 4K rwx

  """

pub const nearly_full_mappings = """
  guest 0x200000 0x200000 4M 4K rw-
  host 0x0 0x0 8M 4K rwx
  host 0xffffffc00000 0x1000000 2M 2M rwx

  """

// Three regions can be moved, and the guest uses nothing of the host's from 0xc00000 up.
pub const rented_mappings = """
  guest 0x400000 0x500000 1M 4K rw-
  guest 0x500000 0x301000 1M 4K rw-
  guest 0x600000 0x601000 4M 4K r-x
  guest 0xa00000 0x100000 4K 4K rw-
  host 0x0 0x40000000 16M 4K rwx
  host 0x1000000 0x50000000 4M 2M rwx

  """

pub const rented_trace =
  "r 400010\nw 5ff008\nx 500000\nx 600123\nr 7ff000\nw 600123\nr 800040\nr a00000\n"

// A file that starts with this is read in pieces.
pub const long_comment = "#{"-".repeat(140_000)}\n"

pub const no_shortcuts = "--tlb 0 --guest-walk 0 --nested-tlb 0 --host-walk 0"

pub const bad_access = "expected r, w or x, and a hexadecimal address of at most 64 bits"
