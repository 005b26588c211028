// The text that the command prints.
import ./paging { Access, Outcome }
import ./syntax { address_text }

pub fn access_line(access: Access, outcome: Outcome, reads: Int) -> Text {
  cost = reads.with_noun("read", "reads")
  "{access.kind.letter} {address_text(access.address)} -> {outcome_text(outcome)} ({cost})\n"
}

fn outcome_text(outcome: Outcome) -> Text {
  match outcome {
    :reached(address) => address_text(address)
    :guest_fault(reason) => "guest fault: {reason.message}"
    :host_fault(reason, address) => "host fault: {reason.message} at {address_text(address)}"
  }
}
