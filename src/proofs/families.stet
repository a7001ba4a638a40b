// Why a molecule's name says which groups it has.
part of families

proof fn group_names_differ(family: Family, a: Int, b: Int) {
  require 0 <= a < family.groups.size, 0 <= b < family.groups.size
  claim if family.group_name(a).equals_no_case_ascii(family.group_name(b)) { a == b }
}

proof fn name_grows(family: Family, chosen: [Int]) {
  require chosen.size > 1

  spec last = chosen.size - 1
  claim family.name_of(chosen)
    == family.name_of(chosen[..last]) + "-" + family.group_name(chosen[last])
}

proof fn last_dash_splits(head: [u8], tail: [u8], other_head: [u8], other_tail: [u8]) {
  require is_plain_name(tail), is_plain_name(other_tail)

  spec whole = head + "-" + tail
  spec other = other_head + "-" + other_tail
  claim if whole.equals_no_case_ascii(other) {
    head.equals_no_case_ascii(other_head) and tail.equals_no_case_ascii(other_tail)
  }
}
