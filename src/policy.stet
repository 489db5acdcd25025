// The options that decide what a run may do to a terminal. main.stet's --help describes them.
import ./slots { OnuId }

pub data Policy { undo: Bool = false, keep_ids: Bool = false, one_way: Bool = false }

// The only identifier that a terminal may get on its new port, if there's such a rule.
pub fn Policy.required_id(self, original_id: OnuId) -> OnuId? {
  if @keep_ids and not @undo { original_id } else { none }
}

// For the claims: the command line has --keep-ids, and not --undo.
pub spec fn keeps_ids(policy: Policy) -> Bool { policy.keep_ids and not policy.undo }
